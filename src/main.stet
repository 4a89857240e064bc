// The command: reads every log, and only then prints the report.
import cli
import io
import system
import ./criteria { Criteria }
import ./log_file { FileId, LogFile }
import ./overall { YearsMet }
import ./report
import ./saturation { Saturation }
import ./season { MonthDay, Season }
import ./summary
import ./survey { Survey }
import ./verdict { Required }
import ./well_log { BadLog }
import ./year_choice { YearChoice, YearRange }

// Reports whether each wetland site stayed saturated for long enough in each year. A log is a CSV
// file with the columns site, date and depth, where depth is measured down from the ground.
data Options {
  logs: Logs,              // the well logs, or - for standard input
  start: MonthDay,         // the first day of the growing season
  end: MonthDay,           // its last day, which may be in the next year
  depth: Depth,            // the deepest water that counts as saturated, in the logs' unit
  days: Required,          // how many saturated days in a row are required
  years: List<YearRange>,  // report only this year, or a range such as 2015..2024, for every site
  years_met: YearsMet?,    // also judge each site overall: it must meet this many of those years
  missing: List<F64>,      // a number that the logs use for a missing reading, such as -9999
  uses_mean: Bool,         // go by each day's mean depth, where overlapping downloads count twice
  wants_table: Bool,       // print CSV with a row for each site, in place of the report
}
  where years_met is none or not years.is_empty(), "--years-met needs --year to choose the years",
    (years_met else 0) <= YearChoice(years).named.size,
    "--years-met can't be more than the number of years that --year chooses"

Options is cli.Cli {
  logs as "LOG",
  start as "--start MM-DD",
  end as "--end MM-DD",
  depth as "--depth DEPTH",
  days as "--days N",
  years as "--year YEAR",
  years_met as "--years-met K",
  missing as "--missing CODE",
  uses_mean as "--daily-mean",
  wants_table as "--table"
}

fn Options.saturation(self) -> Saturation {
  claim identical(result.max_depth, @depth) and (result.rule is :daily_mean) == @uses_mean

  Saturation { max_depth: @depth, rule: if @uses_mean { :daily_mean } else { :every_reading } }
}

fn Options.criteria(self) -> Criteria {
  claim result.season.start == @start and result.season.end == @end
  claim identical(result.saturation, @saturation()) and result.required == @days
  claim result.years == YearChoice(@years) and result.years_met == @years_met

  Criteria {
    season: Season { start: @start, end: @end },
    saturation: @saturation(),
    required: @days,
    years: YearChoice(@years),
    years_met: @years_met,
  }
}

type Logs = List<cli.FileOrDash> where it.size > 0

// Whoever gives a negative limit probably has logs that count upward, which would all look wet.
type Depth = F64 where it >= 0.0, "can't be negative, since depth is measured down from the ground"

type Failure = bad_log(Text) | read_failed(Text) | write_failed(Text)

// No reading is made up: wherever a row is filed, it's the one that was just read from a log.
claim before Survey.add(_, row) {
  last well_log.Parser.add_line returned some(parsed) and identical(parsed, row)
}

// Only the report and the help go to standard output.
claim never uses Stdout except [print_report, cli.read, cli.report]

fn read_log(edit sites: Survey, log: LogFile, missing_codes: [F64]) {
  // Every row that the parser returns is filed, and no mistake is passed over.
  claim if succeeds {
    well_log.Parser.add_line never failed and well_log.Parser.finish returned _
  }

  // A log that could only be read in part doesn't pass for a shorter one.
  claim if succeeds {
    io.Reader.each_line returned _ and io.Reader.each_line never failed
  }

  // No log is passed over: each one gives the report a row.
  claim if succeeds { sites.rows.size > (old sites.rows).size }

  claim identical(sites.saturation, old sites.saturation)
  claim before well_log.Parser.new(codes) { identical(codes, missing_codes) }
  claim well_log.Parser.new.calls.size <= 1
  claim every row in old sites.rows {
    any kept in sites.rows { identical(kept, row) }
  }

  claim every well_log.Parser.add_line returned parsed {
    if parsed is some(row) {
      any kept in sites.rows { identical(kept, row) }
    }
  }

  var parser = well_log.Parser(missing_codes)
  io.reader_or_stdin(log.name.path()).each_line(line => {
    claim if succeeds {
      any well_log.Parser.add_line(_, given) returned _ { given == line }
    }

    if parser.add_line(line) is some(row) { sites.add(row) }
  })

  parser.finish()
}

spec fn was_read(log: LogFile) -> Bool {
  any read_log(_, read, _) returned _ { identical(read, log) or read.is_same_file(log) }
}

fn read_logs(options: Options) -> Survey {
  claim if succeeds {
    read_log never failed and read_log.calls.size <= options.logs.size
  }

  // Only what was named is read, and no file is read twice.
  claim before read_log(_, log, codes) {
    identical(codes, options.missing)
      and (any log_file.look_up(names) returned found {
        identical(names, options.logs) and any named in found { identical(named, log) }
      })
      and every read_log(_, earlier, _) returned _ { not earlier.is_same_file(log) }
  }

  // Each log is read, under its own name or another for the same file.
  claim if succeeds {
    any log_file.look_up(names) returned found {
      identical(names, options.logs) and every log in found { was_read(log) }
    }
  }

  claim if succeeds {
    identical(result.saturation, options.saturation()) and not result.rows.is_empty()
  }

  claim if succeeds {
    every well_log.Parser.add_line returned parsed {
      if parsed is some(row) {
        any kept in result.rows { identical(kept, row) }
      }
    }
  }

  logs = log_file.look_up(options.logs) catch e { fail Failure.read_failed("{e}") }
  var sites = Survey(options.saturation()), files_read = Set<FileId>()
  for at, log in logs {
    // files_read has just the files that have been read.
    invariant every file in files_read {
      any read_log(_, earlier, _) returned _ { earlier.file == file }
    }

    invariant every read_log(_, earlier, _) returned _ {
      if earlier.file is some(file) { files_read.has(file) }
    }

    invariant every done in logs[..at] { was_read(done) }

    if log.file is some(file) and not files_read.add(file) { continue }
    read_log(edit sites, log, options.missing) catch e {
      name = if log.name.file() is none { "standard input" } else { log.name.text() }
      fail match e {
        BadLog(bad) => Failure.bad_log("{name}, line {bad.line}: {bad.problem.message()}")
        io.Error(reason) => Failure.read_failed("{reason}")
      }
    }
  }

  sites
}

fn print_report(sites: Survey, options: Options) {
  // Just the form that was asked for is printed, once and in full.
  claim never uses Stdout except [print_table, print_sections]
  claim if succeeds { print_table never failed and print_sections never failed }
  claim print_table.calls.size == Int(options.wants_table)
  claim print_sections.calls.size == Int(not options.wants_table)
  claim before print_table(given, asked) {
    identical(given, sites) and identical(asked, options.criteria())
  }

  claim before print_sections(given, asked) {
    identical(given, sites) and identical(asked, options.criteria())
  }

  criteria = options.criteria()
  (if options.wants_table {
    print_table(sites, criteria)
  } else {
    print_sections(sites, criteria)
  }) catch e {
    fail Failure.write_failed("the report is incomplete: {e.text()}")
  }
}

fn print_sections(sites: Survey, criteria: Criteria) {
  // The report is the heading and then each site in turn, with nothing left out or added.
  claim if succeeds {
    io.printed()
      == report.heading(criteria).bytes
        + sites.names().flat_map(name => report.site_sections(sites, name, criteria).bytes)
  }

  names = sites.names()
  io.with_stdout(print => {
    print(report.heading(criteria))
    for name in names { print(report.site_sections(sites, name, criteria)) }
  })
}

fn print_table(sites: Survey, criteria: Criteria) {
  // The table is the header and then a row for each site, all with the same years.
  spec columns = criteria.years.for_sites(sites, sites.names(), criteria.season)
  claim if succeeds {
    io.printed()
      == summary.header(criteria, columns).bytes
        + sites.names().flat_map(name => summary.row(sites, name, criteria, columns).bytes)
  }

  names = sites.names()
  years = criteria.years.for_sites(sites, names, criteria.season)
  io.with_stdout(print => {
    print(summary.header(criteria, years))
    for name in names { print(summary.row(sites, name, criteria, years)) }
  })
}

fn complain(exit_code: u8, message: Str) -> u8 {
  io.report(exit_code, "hydroperiod: {system.unquoted_line(message)}")
}

fn main() -> u8 {
  // Nothing is reported until every log has been read, and a report that's cut short isn't a
  // success.
  claim before print_report(sites, options) {
    (any cli.read<Options>(_, _, _, _, _) returned given { identical(given, options) })
      and any read_logs(asked) returned read {
        identical(asked, options) and identical(read, sites)
      }
  }

  claim print_report.calls.size <= 1
  claim cli.read<Options> failed _ or read_logs failed _ or print_report called
  claim cli.read<Options> failed _ or (result == 0) == (print_report returned _)

  options = cli.read<Options>("hydroperiod", reject_repeats: true) catch e { return cli.report(e) }
  print_report(read_logs(options), options) catch failure {
    return match failure {
      :bad_log(message) => complain(1, message)
      :read_failed(message) => complain(2, message)
      :write_failed(message) => complain(3, message)
    }
  }

  0
}
