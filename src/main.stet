// cyclo BASE EXPONENT
//
// Reads the command line, and prints the number's factor tree.
import cli
import io
import ./drawing
import ./limit { Limit }
import ./number { Base, Exponent, Form, Number }
import ./tree

// Factors BASE^EXPONENT - 1.
data Options {
  base: Base,
  exponent: Exponent,
  plus: Bool,  // factor BASE^EXPONENT + 1 instead
  repunit: Bool,  // factor (BASE^EXPONENT - 1)/(BASE - 1), which is EXPONENT ones in a row
  limit: Limit = Limit { value: 100_000_000_000 },  // the largest divisor to try, such as 2e12
} where not (plus and repunit), "choose either --plus or --repunit"

Options is cli.Cli { base as "BASE", exponent as "EXPONENT" }

fn Options.number(self) -> Number {
  form: Form = if @plus { :plus_one } else if @repunit { :repunit } else { :minus_one }
  Number { base: @base, exponent: @exponent, form }
}

fn main() -> u8 {
  options = cli.read<Options>("cyclo") catch e { return cli.report(e) }
  text = drawing.draw(tree.factor(options.number(), options.limit.value))
  io.with_stdout(add => add(text)) catch e { return io.report(3, "cyclo: output was lost: {e}") }
  0
}
