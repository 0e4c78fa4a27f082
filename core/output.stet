// What `arrange` returns: items, and separators that each have a reason.

part definitions/output

import ./adjustments { Replacement }
import ./contest { Step }
import ./rules { Request }

pub type Piece<Kind: Owned, Value: Owned, Separator: Owned> =
  | item(Kind, Value)
  | separator(Separator, Reason<Kind, Separator>)

// Why a separator is there: all that was requested, in reading order, how that became one, and
// what the items on either side then made of it.
pub data Reason<Kind: Owned, Separator: Owned> {
  requests: List<Request<Kind, Separator>>,
  steps: List<Step<Separator>>,
  replacements: List<Replacement<Separator>> = [],
}

pub Reason<Kind: Owned + Shown, Separator: Owned + Shown> is Shown {
  fn text(self) -> Text {
    settled = @requests.map(request => "{request}") + @steps.map(step => "{step}")
    (settled + @replacements.map(replacement => "{replacement}")).join("; ")
  }
}
