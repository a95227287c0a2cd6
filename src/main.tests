// These tests run the real main on a simulated machine.
import server/scenarios { CommandResult, start_command }
import ./cases { refused, run_budget, run_on, with_files }
import ./helpers { example_budget, example_terms }

const example_report: Str = embed "../examples/report.txt"

test "the example's report, with its files in either order" with scenarios {
  args = each("terms.txt budget.txt", "budget.txt terms.txt")
  expect run_budget(example_terms, example_budget, args) == CommandResult { stdout: example_report }
}

test "a mistake in the input exits with 1, and prints no figures" with scenarios {
  (budget, message) = each(
    ("\nyear from 2027-01-01", `budget.txt:2: expected "to" and a date, but the line ends`),
    ("year from 2026-06-30 to 2026-12-31", "no rate covers 2026-06-30"),
    (
      "year from 2026-07-01 to 2026-12-31\nsalary Ada 1 5% on 2026-08-01",
      "no salary cap covers 2026-08-01, when a salary is charged",
    ),
    (
      "year on 2027-01-01\nsalary Ada 1 5% fringe Deans",
      `no fringe rate for "deans" covers 2027-01-01, when a salary names that group`,
    ),
  )
  expect run_budget(example_terms, budget) == refused(message)
}

test "a line that the terms need and lack is named" with scenarios {
  terms = """
    fiscal-year-starts 07-01
    rate 50% from 2020-01-01
    fringe faculty 30% from 2020-01-01
    """
  expect run_budget(terms, example_budget)
    == refused(`there's a subaward, but no "subaward-threshold" line`)
  expect run_budget(example_terms, example_budget, args: "budget.txt")
    == refused(`there's no "fiscal-year-starts" line`)
}

const short_terms = "fiscal-year-starts 01-01\nrate 50% from 2026-07-01\n"
const short_budget = "year from 2027-01-01 to 2027-12-31\n  cost supplies \"Kits\" 500.00\n"

test "a file can't add to the year of the file before it" with scenarios {
  (terms, budget) = each((example_terms, example_budget), (short_terms, short_budget))
  more = "cost travel Trip 5\n"
  files = [("terms.txt", terms.bytes), ("budget.txt", budget.bytes), ("more.txt", more.bytes)]
  expect run_on("terms.txt budget.txt more.txt", files)
    == refused(`more.txt:1: this has to come after a "year" line in the same file`)
}

test "a missing file stops the report, even if the others are complete" with scenarios {
  stderr = "overhead: \"missing.txt\": no such file or folder\n"
  expect run_budget(short_terms, short_budget, args: "terms.txt budget.txt missing.txt")
    == CommandResult { exit_code: 2, stderr }
}

test "a subaward that's spelled two ways has one total and one allowance" with scenarios {
  budget = """
    year on 2027-01-01
    subaward "Lake State" 20,000
    year on 2028-01-01
    subaward "LAKE  STATE" 20,000
    """
  report = run_budget(example_terms, budget).stdout
  expect report.contains("Eligible\nLake State  40,000.00  25,000.00\n\n")
}

test "a higher threshold doesn't reach past a subaward's first dollars" with scenarios {
  terms = """
    fiscal-year-starts 07-01
    rate 50% from 2027-01-01
    subaward-threshold 25,000 from 2027-01-01
    subaward-threshold 50,000 from 2028-01-01
    """
  budget = """
    year on 2027-01-01
    subaward Lake 30,000
    year on 2028-01-01
    subaward Lake 40,000
    """
  report = run_budget(terms, budget).stdout
  expect report.contains("2028-01-01  1 day, subaward threshold 50,000.00  ")
  expect report.contains("20,000.00 - 20,000.00 = 0.00 left")
  expect report.contains("Eligible\nLake      70,000.00  45,000.00\n\n")
}

test "fringe comes after its salary's rows" with scenarios {
  terms = """
    fiscal-year-starts 07-01
    rate 50% from 2027-01-01
    salary-cap 225,000 from 2027-01-01
    exclude fringe
    fringe Deans 30% from 2027-01-01
    """
  report = run_budget(terms, "year on 2027-01-01\nsalary Ada 365,000 100% fringe DEANS").stdout
  expect report.lines().map(line => line.words().list().join(" ")).join("\n").contains("""
    excess, not charged 1,000.00 - 616.44 = 383.56
    Ada (fringe, deans, excluded) 616.44 x 30% 184.93 0.00
    on the excess, not charged 383.56 x 30% = 115.07
    Direct costs 801.37 616.44
    """)
}

test "each salary line has a row of salary and fringe, once any line names a group" with scenarios {
  budget = """
    fringe deans 30% from 2028-01-01
    year from 2027-01-01 to 2027-12-31
    salary Postdoc 250,000 20%
    cost fringe "Health plan" 2,000
    salary Postdoc 50,000 0%
    year from 2028-01-01 to 2028-12-31
    salary Ada 250,000 20% fringe deans
    """
  expect run_budget(example_terms, budget).stdout.contains("""
    SALARY AND FRINGE, charged to the grant

    Year  Person      Salary     Fringe       Total
    1     Postdoc  45,000.00       0.00   45,000.00
    1     Postdoc       0.00       0.00        0.00
    2     Ada      46,000.00  13,800.00   59,800.00
    All            91,000.00  13,800.00  104,800.00

    SALARY ABOVE THE CAP, not charged to the grant

    Year    Excess    Fringe      Total
    1     5,000.00      0.00   5,000.00
    2     4,000.00  1,200.00   5,200.00
    All   9,000.00  1,200.00  10,200.00
    """)
}

test "terms that were left out are shown as none" with scenarios {
  grant = "fiscal-year-starts 04-06\nrate 50% from 2020-01-01\nyear on 2027-01-01"
  expect run_on("grant.txt", [("grant.txt", grant.bytes)]).stdout.starts_with("""
    TERMS

      Fiscal year starts   April 6
      Salary cap           none
      Subaward threshold   none
      Excluded categories  none
    """)
}

test "a bad command line or file exits with 2" with scenarios {
  expect run_on("", []).exit_code == 2
  expect run_on("x", [])
    == CommandResult { exit_code: 2, stderr: "overhead: \"x\": no such file or folder\n" }
  expect run_on("terms latin1", [("terms", example_terms.bytes), ("latin1", [u8(0xe9)])]).exit_code
    == 2
  expect run_on("--help", []).stdout.contains("usage")
}

test "a name can't send escapes to the terminal" with scenarios {
  budget = "year on 2027-01-01\ncost a\u{1b}b c\u{1b}d 5\nexclude a\u{1b}b"
  outcome = run_budget(example_terms, budget)
  expect outcome.exit_code == 0
  expect not outcome.stdout.contains("\u{1b}")
}

test "a reader that goes away ends the tool with 141" with scenarios {
  with_files([("terms", example_terms.bytes), ("budget", example_budget.bytes)], () => {
    process = start_command("terms budget")
    process.close_output()
    expect process.wait_for_exit(1m) == 141
  })
}
