// cyclo BASE EXPONENT [FACTOR...]
//
// Reads the command line, and prints the number's factor tree.
import cli
import cores
import io
import system
import ./arguments { KnownFactor, Limit }
import ./drawing
import ./effort { Digits }
import ./hunt { Hunt, Longest }
import ./number { Base, Exponent, Form, Number }
import ./tree

// Factors BASE^EXPONENT - 1, starting from any FACTORs that you already know.
data Options {
  base: Base,
  exponent: Exponent,
  known: List<KnownFactor>,
  plus: Bool,  // factor BASE^EXPONENT + 1 instead
  repunit: Bool,  // factor (BASE^EXPONENT - 1)/(BASE - 1), which is EXPONENT ones in a row
  limit: Limit = Limit { value: 100_000_000_000 },  // the largest divisor to try, such as 2e12
  hunt: Digits?,  // also look in each composite for factors of up to D digits
  // leave composites of more than L digits out of the hunt, unless they have 2D or fewer
  longest: Longest?,
}
  where not (plus and repunit), "choose either --plus or --repunit",
    longest is none or hunt is not none, "--longest needs --hunt"

Options is cli.Cli {
  base as "BASE",
  exponent as "EXPONENT",
  known as "FACTOR",
  limit as "--limit N",
  hunt as "--hunt D",
  longest as "--longest L"
}

fn Options.number(self) -> Number {
  form: Form = if @plus { :plus_one } else if @repunit { :repunit } else { :minus_one }
  Number { base: @base, exponent: @exponent, form }
}

fn main() -> u8 {
  // The tree is worked out for the number, the factors, the limit and the hunt that were asked for.
  claim before tree.factor(number, known, limit, hunt) {
    any cli.read<Options>(_, _, _, _, _) returned given {
      number.base == given.base
        and number.exponent == given.exponent
        and (number.form is :plus_one) == given.plus
        and (number.form is :repunit) == given.repunit
        and known == given.known.map(factor => factor.value)
        and limit == given.limit.value
        and hunt?.digits == given.hunt
        and hunt?.longest == given.longest
    }
  }

  // Every command line that's accepted gets a tree, or a refusal.
  claim after cli.read<Options>(_, _, _, _, _) returned _ { tree.factor called }

  // Nothing is drawn or printed until there's a tree, and then what's printed is its drawing.
  claim before io.with_stdout(_) { tree.factor returned _ }
  claim if tree.factor failed _ { result == 1 and io.printed() == "" }
  claim every tree.factor returned found { result != 0 or io.printed() == drawing.draw(found) }
  claim tree.factor never returned _ or result == 0 or io.with_stdout failed _

  options = cli.read<Options>("cyclo") catch e { return cli.report(e) }
  number = options.number()
  factored = tree.factor(
    number,
    options.known.map(factor => factor.value),
    options.limit.value,
    options.hunt.map(digits => Hunt { digits, longest: options.longest, cores: cores.count() }),
  ) catch refusal {
    message = "{refusal.factor} {refusal.reason.message} {number.formula()}"
    return io.report(1, "cyclo: {system.unquoted_line(message)}")
  }

  text = drawing.draw(factored)
  io.with_stdout(add => add(text)) catch e { return io.report(3, "cyclo: output was lost: {e}") }
  0
}
