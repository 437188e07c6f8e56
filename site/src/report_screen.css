.bands { display: grid; grid-template-columns: repeat(auto-fit, minmax(6rem, 1fr)); gap: 1rem; padding: 0 }
.bands li { --pattern-size: 5rem; display: grid; justify-items: center; font-size: .88rem }
