// The command line. Only this module reads files or prints.
import cli
import io
import system
import ./bytecode { Function }
import ./examples
import ./listing
import ./machine
import ./optimizer
import ./parser
import ./report
import ./word { Width }

// Derives formulas for the loops in a bytecode, and replaces counting loops with arithmetic.
data Options { command: Command }

type Command =
  | explain(file: cli.FileOrDash, Method)                  // print the formulas for each loop
  | optimize(file: cli.FileOrDash, Output, Method)         // write the code with its loops replaced
  | run(file: cli.FileOrDash, arguments: List<Int>, Call)  // run a function as it's written
  // run it optimized, and then as written
  | compare(file: cli.FileOrDash, arguments: List<Int>, Call, Method)
  | example(kind: examples.Kind?, Variety)  // generate an example, or list the kinds

data Variety {
  seed: Int?,  // vary the example's numbers
  width: Width = :i64,
}

data Method {
  guard: Bool = false,  // replace a loop that might not end, behind a check that it does
}

data Output {
  out: cli.File?,  // save the code here, and print only the formulas
}

data Call {
  function: Text?,   // which function to run, if it isn't the file's first
  max_steps: Size?,  // give up after this many instructions
}

Options is cli.Cli { command as "COMMAND" }
Variety is cli.Cli { width as "--width" }
Output is cli.Cli { out as "-o --out FILE" }
Call is cli.Cli { function as "-f --function NAME" }

// The input or the command line is at fault, as the message says.
type Refusal { message: Text }

// `stat` says which file it was, even if that came as standard input. A pipe doesn't tell.
type Source { functions: List<Function>, stat: io.Stat? }

fn read_source(file: cli.FileOrDash) -> Source {
  (bytes, stat): (List<u8>, io.Stat?) = if file.path() is some(path) {
    (io.reader(path).read_all(), io.stat(path))
  } else if io.open_stdin() is some(redirected) {
    (redirected.read_all(), redirected.stat())
  } else {
    (io.read_stdin(), none)
  }

  text = bytes.utf8() else fail Refusal { message: "{file.text()}: the text isn't UTF-8" }
  functions = parser.parse(text) catch e {
    fail Refusal { message: "{file.text()}:{e.line}: {e.message}" }
  }

  Source { functions, stat }
}

// The code has the report in its comments.
type Solved { report: Text = "", code: Text = "" }

fn solve_all(functions: [Function], method: Method) -> Solved {
  var solved = Solved {}
  for function in functions {
    optimized = optimizer.optimize(function, method.guard)
    explanation = report.text(function, optimized.findings)
    solved.report.add("{explanation}\n")
    solved.code.add("{listing.comment(explanation)}{listing.text(optimized.function)}\n")
  }

  legend = report.legend + if method.guard { report.guard_legend } else { "" }
  solved.report.add(legend)
  solved.code.add(listing.comment(legend))
  solved
}

fn optimize(file: cli.FileOrDash, out: cli.File?, method: Method) {
  source = read_source(file)
  solved = solve_all(source.functions, method)
  target = out else return io.write_stdout(solved.code)
  if source.stat is some(input) and io.stat(target.path())?.is_same_file(input) == true {
    fail Refusal { message: "--out is the input, whose loops would be lost" }
  }

  io.save_or_print(target.path(), add => add(solved.code))
  io.write_stdout(solved.report)
}

// Returns the function that the call names, once its arguments are known to suit it.
fn function_to_call(functions: [Function], call: Call, arguments: [Int]) -> Function {
  name = call.function else functions[0].name
  function = functions.first_where(function => function.name == name)
    else fail Refusal { message: "there's no function named {name}" }
  if arguments.size != function.parameter_count {
    expected = function.parameter_count.with_noun("argument")
    fail Refusal { message: "{name} takes {expected}, but was given {arguments.size}" }
  }

  width = function.width
  if arguments.first_where(argument => not width.has(argument)) is some(argument) {
    fail Refusal { message: "{argument} isn't an {width.name}, from {width.min} to {width.max}" }
  }

  function
}

// Runs a function and says how it ended. Returns true if it returned.
fn run_and_show(title: Str, function: Function, arguments: [Int], call: Call) -> Bool {
  max_steps = call.max_steps else Int.max_value()

  // Prints to a file or a pipe are buffered, and the run may never end.
  run = machine.run(
    function,
    arguments,
    max_steps,
    number => Console.print("{number}"),
    pause: () => _ = Stdout.flush(),
  )

  ending = match run.outcome {
    :returned([]) => "returned"
    :returned(results) => "returned {results.map(number => "{number}").join(", ")}"
    :divided_by_zero => "divided by zero"
    :out_of_steps => "was stopped"
  }

  noun = if run.steps == 1 { "step" } else { "steps" }
  Console.print("{title} {ending} after {run.steps.with_commas()} {noun}")
  run.outcome is :returned(_)
}

// The optimized function goes first, since the original may take years.
fn compare(function: Function, arguments: [Int], call: Call, method: Method) -> Bool {
  optimized = optimizer.optimize(function, method.guard).function
  has_optimized_returned = run_and_show("the optimized {function.name}", optimized, arguments, call)
  _ = Stdout.flush()
  run_and_show("the original {function.name}", function, arguments, call) and has_optimized_returned
}

fn perform(command: Command) -> u8 {
  match command {
    :explain(file, method) => io.write_stdout(solve_all(read_source(file).functions, method).report)
    :optimize(file, output, method) => optimize(file, output.out, method)
    :run(file, arguments, call) => {
      function = function_to_call(read_source(file).functions, call, arguments)
      if not run_and_show(function.name, function, arguments, call) { return 1 }
    }
    :compare(file, arguments, call, method) => {
      function = function_to_call(read_source(file).functions, call, arguments)
      if not compare(function, arguments, call, method) { return 1 }
    }
    :example(some(kind), Variety { seed, width }) =>
      io.write_stdout(examples.generate(kind, width, seed))
    :example(none, _) => io.write_stdout(examples.menu())
  }

  0
}

fn main() -> u8 {
  options = cli.read<Options>("loopcount") catch e { return cli.report(e) }
  perform(options.command) catch e {
    match e {
      Refusal(refusal) => io.report(2, "loopcount: {system.unquoted_line(refusal.message)}")
      io.Error(reason) => io.report(2, "loopcount: {reason}")
    }
  }
}
