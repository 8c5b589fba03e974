// clearance [--json] CAR ROUTE
import clearance
import cli
import io
import json
import system
import ./report { report }

// Judges whether a train body clears a route. Exits with 0 if the route is clear, 1 if it's speed
// restricted or blocked, and 2 if the input is refused.
data Options {
  car: cli.File,    // the proposed car, in JSON
  route: cli.File,  // the route, in JSON
  as_json: Bool,    // print the results as JSON
}

Options is cli.Cli { car as "CAR", route as "ROUTE", as_json as "--json" }

data Refused { message: Text }

fn assess_files(options: Options) -> clearance.Assessment {
  car = clearance.read_car(read(options.car)) catch json.Error(e) { fail invalid(options.car, e) }
  route = clearance.read_route(read(options.route)) catch json.Error(e) {
    fail invalid(options.route, e)
  }

  clearance.assess(car, route) catch e { fail Refused { message: "{e}" } }
}

fn read(file: cli.File) -> List<u8> {
  io.reader(file.path()).read_all() catch e { fail Refused { message: "{e}" } }
}

fn invalid(file: cli.File, problem: json.Error) -> Refused {
  Refused { message: "{file}: {problem.public_message()}" }
}

fn main() -> u8 {
  options = cli.read<Options>("clearance") catch e { return cli.report(e) }
  assessment = assess_files(options) catch e {
    return io.report(2, "clearance: {system.unquoted_line(e.message)}")
  }

  output = if options.as_json {
    json.pretty(json.encode(assessment)) + "\n"
  } else {
    report(assessment)
  }

  io.with_stdout(add => add(output)) catch e {
    return io.report(3, "clearance: the output is incomplete: {e}")
  }

  if assessment.grade is :clear { 0 } else { 1 }
}
