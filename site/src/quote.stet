// A finding, with a button that copies it.
import icons { Icon }
import widgets/toasts
import ../../share/field_log { Finding }
import ./range_bar { headline, reason }

pub view Quote(words: Text, button: Str) {
  action copy_words() {
    skip if running

    is_copied = await Clipboard.write(words)
    toasts.show(if is_copied { "Copied." } else { "This browser wouldn't copy it." })
  }

  <div class="statement">
    <p>{words}</p>
    <button on.click={copy_words()}><Icon name={icons.clipboard}/>{button}</button>
  </div>
}

// Takes a quote's place, and says why there's no verdict.
pub view NoQuote(finding: Finding) {
  <div class="statement unjudged"><p>"{headline(finding)} {reason(finding)}"</p></div>
}
