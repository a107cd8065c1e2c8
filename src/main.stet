// cyclo BASE EXPONENT [FACTOR...]
//
// Reads the command line, and prints the number's factor tree.
import cli
import io
import system
import ./arguments { KnownFactor, Limit }
import ./drawing
import ./number { Base, Exponent, Form, Number }
import ./tree

// Factors BASE^EXPONENT - 1, starting from any FACTORs that you already know.
data Options {
  base: Base,
  exponent: Exponent,
  known: List<KnownFactor>,
  plus: Bool,  // factor BASE^EXPONENT + 1 instead
  repunit: Bool,  // factor (BASE^EXPONENT - 1)/(BASE - 1), which is EXPONENT ones in a row
  limit: Limit = Limit { value: 100_000_000_000 },  // the largest divisor to try, such as 2e12
} where not (plus and repunit), "choose either --plus or --repunit"

Options is cli.Cli {
  base as "BASE", exponent as "EXPONENT", known as "FACTOR", limit as "--limit N"
}

fn Options.number(self) -> Number {
  form: Form = if @plus { :plus_one } else if @repunit { :repunit } else { :minus_one }
  Number { base: @base, exponent: @exponent, form }
}

fn main() -> u8 {
  options = cli.read<Options>("cyclo") catch e { return cli.report(e) }
  number = options.number()
  factored = tree.factor(
    number,
    options.known.map(factor => factor.value),
    options.limit.value,
  ) catch refusal {
    message = "{refusal.factor} {refusal.reason.message} {number.formula()}"
    return io.report(1, "cyclo: {system.unquoted_line(message)}")
  }

  text = drawing.draw(factored)
  io.with_stdout(add => add(text)) catch e { return io.report(3, "cyclo: output was lost: {e}") }
  0
}
