// A finding, with a button that copies it.
import icons { Icon }
import widgets/toasts
import ../../share/finding { Finding }
import ./range_bar { headline, reason }
import ./statement { Statement }

pub view Quote(statement: Statement, button: Str) {
  action copy_words() {
    skip if running

    is_copied = await Clipboard.write(statement.words)
    toasts.show(if is_copied { "Copied." } else { "This browser wouldn't copy it." })
  }

  <div class="statement">
    <p>{statement.words}</p>
    if statement.rounded_from is some(exact) { <small>"Rounded from {exact.range_text()}."</small> }
    <button on.click={copy_words()}><Icon name={icons.clipboard}/>{button}</button>
  </div>
}

// Takes a quote's place, and says why there's no verdict.
pub view NoQuote(finding: Finding) {
  <div class="statement unjudged"><p>"{headline(finding)} {reason(finding)}"</p></div>
}
