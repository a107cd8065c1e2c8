// Draws a factor tree as text.
import big { Nat, power }
import ./factors { product }
import ./number { is_longer_than }
import ./primality { Label }
import ./tree { Branch, Tree, product_of_leaves }

const label_width = "probably prime".size

// A leaf with more digits than this is hard to size up by eye, so its line says how many it has.
const short_digits = 12

// A line of the drawing. `start` is its part of the tree's outline, and a piece's name if it has
// one.
data Line { start: Text, leaf: Leaf? }

// A factor that's repeated gets one line, as a power.
data Leaf { value: Nat, repeats: Size, label: Label }

pub fn draw(tree: Tree) -> Text {
  // Each line is drawn once, in order, and there's nothing else between the heading and the
  // summary, or after the summary but a hunt's caveat and what it left out.
  claim result
    == heading(tree)
      + lines_of(tree).flat_map(line => line.text().bytes)
      + summary(tree)
      + "\n"
      + caveat(tree)
      + left_out(tree)

  lines = lines_of(tree)
  var out = heading(tree)
  for line in lines { out.add(line.text()) }
  out + summary(tree) + "\n" + caveat(tree) + left_out(tree)
}

fn heading(tree: Tree) -> Text {
  "{tree.number.formula()}  ({digit_count(tree.number.value())})\n"
}

spec fn product_of_lines(lines: [Line]) -> Int {
  last = lines.last() else return 1
  product_of_lines(lines[..lines.size - 1])
    * if last.leaf is some(leaf) { power(leaf.value.value(), leaf.repeats) } else { 1 }
}

spec fn product_of_powers(leaves: [Leaf]) -> Int {
  last = leaves.last() else return 1
  product_of_powers(leaves[..leaves.size - 1]) * power(last.value.value(), last.repeats)
}

// Whether it's one of the branch's leaves, with the label that it has there.
spec fn Leaf.is_from(self, branch: Branch) -> Bool {
  @repeats >= 1
    and any at, part in branch.factors.parts { part == @value and branch.labels[at] == @label }
}

fn lines_of(tree: Tree) -> List<Line> {
  // The leaves that are drawn multiply to what the tree's leaves do, and have their labels.
  claim product_of_lines(result) == product_of_leaves(tree.branches)
  claim every line in result {
    if line.leaf is some(leaf) {
      any branch in tree.branches { leaf.is_from(branch) }
    }
  }

  // Φ1(2) is 1, so it has no leaves.
  last = tree.branches.find_last_where(branch => not branch.labels.is_empty())
  var lines = List<Line>()
  for index, branch in tree.branches {
    invariant product_of_lines(lines) == product_of_leaves(tree.branches[..index])
    invariant every line in lines {
      if line.leaf is some(leaf) {
        any each in tree.branches { leaf.is_from(each) }
      }
    }

    if branch.labels.is_empty() { continue }
    is_last = index == last
    lines.push(Line { start: "{fork(is_last)}{branch.piece.name()}", leaf: none })

    leaves = leaves_of(branch)
    for at, leaf in leaves {
      invariant product_of_lines(lines)
        == product_of_leaves(tree.branches[..index]) * product_of_powers(leaves[..at])

      start = "{if is_last { "   " } else { "│  " }}{fork(at == leaves.size - 1)}"
      lines.push(Line { start, leaf })
    }
  }

  lines
}

fn fork(is_last: Bool) -> Str {
  if is_last { "└─ " } else { "├─ " }
}

fn leaves_of(branch: Branch) -> List<Leaf> {
  claim product_of_powers(result) == product(branch.factors.parts)
  claim every leaf in result { leaf.is_from(branch) }

  var leaves = List<Leaf>()
  for at, value in branch.factors.parts {
    invariant product_of_powers(leaves) == product(branch.factors.parts[..at])
    invariant every leaf in leaves { leaf.is_from(branch) }

    if leaves.last() is some(last) and last.value == value {
      leaves[leaves.size - 1].repeats += 1
    } else {
      leaves.push(Leaf { value, repeats: 1, label: branch.labels[at] })
    }
  }

  leaves
}

fn Line.text(self) -> Text {
  // After its label, a leaf is written out in full, with its exponent unless that's 1.
  claim if @leaf is some(leaf) {
    exponent = if leaf.repeats > 1 { "^" + decimal(leaf.repeats) } else { "" }
    written =
      @start + leaf.label.text.pad_end(label_width) + "  " + decimal(leaf.value.value()) + exponent
    result == written + "\n" or result == written + "  (" + digit_count(leaf.value) + ")\n"
  }

  leaf = @leaf else return "{@start}\n"
  digits = leaf.value.decimal()
  var line = "{@start}{leaf.label.text.pad_end(label_width)}  {digits}"
  if leaf.repeats > 1 { line.add("^{leaf.repeats}") }
  if digits.size > short_digits { line.add("  ({digit_count(leaf.value)})") }
  line + "\n"
}

fn digit_count(n: Nat) -> Text { n.decimal().size.with_noun("digit", "digits") }

fn summary(tree: Tree) -> Text {
  // It only says so outright if every leaf is a proved prime.
  claim if result == "Fully factored." {
    every branch in tree.branches {
      every label in branch.labels { label is :proved_prime }
    }
  }

  // If a composite is left, it says so, and how far the search went.
  claim if any branch in tree.branches { branch.labels.has(:composite) } {
    result.ends_with(" left, with no factor up to " + "{tree.limit}".with_commas() + ".")
  }

  labels = tree.branches.flat_map(branch => branch.labels)
  composites = labels.count(label => label is :composite)
  if labels.is_empty() { return "The number is 1, which has no prime factors." }
  if composites > 0 {
    left = composites.with_noun("composite is", "composites are")
    return "{left} left, with no factor up to {"{tree.limit}".with_commas()}."
  }

  if labels.has(:probably_prime) { return "Fully factored, if the probable primes are prime." }
  "Fully factored."
}

// The line that follows the summary, if a hunt has left a composite.
fn caveat(tree: Tree) -> Text {
  claim if tree.hunted is some(digits)
      and any branch in tree.branches { branch.labels.has(:composite) } {
    result
      == "Hunted for factors of up to " + decimal(digits) + " digits, and may have missed some.\n"
  } else {
    result == ""
  }

  digits = tree.hunted else return ""
  if not tree.branches.any(branch => branch.labels.has(:composite)) { return "" }
  "Hunted for factors of up to {digits} digits, and may have missed some.\n"
}

// How many composite leaves have more than this many digits.
spec fn composites_over(digits: Int, branches: [Branch]) -> Int {
  branches.sum(branch => count_over(digits, branch.labels, branch.factors.parts))
}

spec fn count_over(digits: Int, labels: [Label], parts: [Nat]) -> Int {
  claim result >= 0

  last = parts.last() else return 0
  is_counted = labels.get(parts.size - 1) == :composite and last.value() >= power(10, digits)
  count_over(digits, labels, parts[..parts.size - 1]) + Int(is_counted)
}

// The last line, if any composites were too long for the hunt.
fn left_out(tree: Tree) -> Text {
  // Its count is exactly that of the tree's composites with more digits than the longest length.
  claim if tree.longest is some(most) and composites_over(most, tree.branches) > 0 {
    total = composites_over(most, tree.branches)
    result
      == decimal_with_commas(total)
        + (if total == 1 { " composite" } else { " composites" })
        + " of more than "
        + decimal_with_commas(most)
        + (if most == 1 { " digit" } else { " digits" })
        + (if total == 1 { " was" } else { " were" })
        + " not hunted.\n"
  } else {
    result == ""
  }

  longest = tree.longest else return ""
  count = tree.branches.sum(branch => count_longer(longest, branch))
  if count == 0 { return "" }
  composites = count.with_noun("composite", "composites")
  length = longest.with_noun("digit", "digits")
  "{composites} of more than {length} {if count == 1 { "was" } else { "were" }} not hunted.\n"
}

// Counts a repeated composite each time, as the summary does.
fn count_longer(digits: Size, branch: Branch) -> Int {
  claim result == count_over(digits, branch.labels, branch.factors.parts)

  var count = 0
  for at, part in branch.factors.parts {
    if branch.labels[at] is :composite and is_longer_than(digits, part) { count += 1 }
  }

  count
}
