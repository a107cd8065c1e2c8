// Draws a factor tree as text.
import big { Nat }
import ./tree { Branch, Tree }

const label_width = "probably prime".size

// A leaf with more digits than this is hard to size up by eye, so its line says how many it has.
const short_digits = 12

pub fn draw(tree: Tree) -> Text {
  var out = "{tree.number.formula()}  ({digit_count(tree.number.value())})\n"

  // Φ1(2) is 1, so it has no leaves.
  branches = tree.branches.filter(branch => not branch.labels.is_empty())
  for index, branch in branches {
    is_last = index == branches.size - 1
    out.add("{fork(is_last)}{branch.piece.name()}\n")
    lines = leaf_lines(branch)
    for at, line in lines {
      out.add("{if is_last { "   " } else { "│  " }}{fork(at == lines.size - 1)}{line}\n")
    }
  }

  out + summary(tree) + "\n"
}

fn fork(is_last: Bool) -> Str {
  if is_last { "└─ " } else { "├─ " }
}

// A factor that's repeated gets one line, as a power.
fn leaf_lines(branch: Branch) -> List<Text> {
  parts = branch.factors.parts
  var lines = List<Text>()
  for at, part in parts {
    if at > 0 and parts[at - 1] == part { continue }
    digits = part.decimal()
    repeats = parts.count(other => other == part)

    var line = "{branch.labels[at].text.pad_end(label_width)}  {digits}"
    if repeats > 1 { line.add("^{repeats}") }
    if digits.size > short_digits { line.add("  ({digit_count(part)})") }
    lines.push(line)
  }

  lines
}

fn digit_count(n: Nat) -> Text { n.decimal().size.with_noun("digit", "digits") }

fn summary(tree: Tree) -> Text {
  labels = tree.branches.flat_map(branch => branch.labels)
  composites = labels.count(label => label is :composite)
  if labels.is_empty() { return "The number is 1, which has no prime factors." }
  if composites > 0 {
    left = composites.with_noun("composite is", "composites are")
    return "{left} left, with no factor up to {"{tree.limit}".with_commas()}."
  }

  if labels.has(:probably_prime) { return "Fully factored, if the probable primes are prime." }
  "Fully factored."
}
