main {
  display: grid;
  grid-template-columns: repeat(auto-fit, minmax(min(20rem, 100%), 1fr));
  align-content: center;
  align-items: center;
  gap: 1.5rem 3rem;
  max-width: 60rem;
  min-height: 100dvh;
  margin-inline: auto;
  padding: 1.25rem;
}

.strip { --pattern-size: 100%; display: grid; grid-template-columns: repeat(6, 1fr); gap: .4rem }

h1 { font-size: clamp(1.75rem, 5vw, 3rem); line-height: 1.1 }
p { font-size: 1.1rem }
