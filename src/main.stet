// clearance [--json | --short] [--fit PLAN] CAR ROUTE
import clearance
import cli
import io
import json { Json }
import system
import ./report { fit_report, report }

// Judges whether a train body clears a route. Exits with 0 if the route is clear, 1 if it's speed
// restricted or blocked, and 2 if the input is refused.
data Options {
  car: cli.File,    // the proposed car, in JSON
  route: cli.File,  // the route, in JSON
  plan: cli.File?,  // find how much wider and longer the car can be, by a plan in JSON
  as_json: Bool,    // print the results as JSON
  short: Bool,      // skip the clear locations, except those with an excessive platform gap
} where not (short and as_json), "--short can't be used with --json"

Options is cli.Cli {
  car as "CAR", route as "ROUTE", plan as "--fit PLAN", as_json as "--json"
}

data Refused { message: Text }

// Returns what to print, and the route's grade.
fn run(options: Options) -> (Text, clearance.Grade) {
  car = clearance.read_car(read(options.car)) catch json.Error(e) { fail invalid(options.car, e) }
  route = clearance.read_route(read(options.route)) catch json.Error(e) {
    fail invalid(options.route, e)
  }

  if options.plan is some(file) {
    fit = fit_to(file, car, route)
    output = if options.as_json { pretty(fit) } else { fit_report(fit, options.short) }
    return (output, fit.assessment.grade)
  }

  assessment = clearance.assess(car, route) catch e { fail Refused { message: "{e}" } }
  output = if options.as_json { pretty(assessment) } else { report(assessment, options.short) }
  (output, assessment.grade)
}

fn fit_to(file: cli.File, car: clearance.Car, route: clearance.Route) -> clearance.Fit {
  text = read(file)
  clearance.fit(car, route, clearance.read_plan(text)) catch e {
    fail match e {
      json.Error(problem) => invalid(file, problem)
      clearance.BadStep(_) | clearance.NoSteps(_) => Refused { message: "{file}: {e}" }
      clearance.CurveTooTight(_) | clearance.CantTooSteep(_) => Refused { message: "{e}" }
    }
  }
}

fn pretty<T: Json>(value: T) -> Text { json.pretty(json.encode(value)) + "\n" }

fn read(file: cli.File) -> List<u8> {
  io.reader(file.path()).read_all() catch e { fail Refused { message: "{e}" } }
}

fn invalid(file: cli.File, problem: json.Error) -> Refused {
  Refused { message: "{file}: {problem.public_message()}" }
}

fn main() -> u8 {
  options = cli.read<Options>("clearance") catch e { return cli.report(e) }
  (output, grade) = run(options) catch e {
    return io.report(2, "clearance: {system.unquoted_line(e.message)}")
  }

  io.with_stdout(add => add(output)) catch e {
    return io.report(3, "clearance: the output is incomplete: {e}")
  }

  if grade is :clear { 0 } else { 1 }
}
