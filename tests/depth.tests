// Only memory limits how deep a tree may be.

import neighbors { Node }
import ./citations { Field, cited }
import ./helpers { nested }

type Tree = Node<Field, Text>

test "a very deep group is arranged, and changes nothing if it's empty" {
  levels = 3_000_000
  (title, blank) = (Tree.item(:title, "Tides"), Tree.item(:title, ""))
  expect cited(nested(title, :volume, levels)) == "Tides"
  expect cited(nested(blank, :volume, levels) + [title]) == "Tides"
}
