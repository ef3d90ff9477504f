#!/usr/bin/env python3
"""Plants slips that once got past the tests, and others like them, and checks that a test now fails for each.

It works on a copy of the project, and takes a few minutes.
"""
import pathlib
import shutil
import subprocess
import sys
import tempfile

# Each has a file, its right text, the slip, and the tests file and title that should catch it.
SLIPS = [
    ("chart/content.stet", "declared.applies(person, :ownership)", "person.share.exceeds(line.line)",
     "chart", "on the line"),
    ("chart/content.stet", 'else "?"', 'else "0%"',
     "chart", "drawn as unknown"),
    ("views/document.stet", 'if it { "Yes" }', 'if not it { "Yes" }',
     "document", "political exposure is declared"),
    ("views/document.stet", "if not company.listed.is_positive()", "if company.is_overlisted()",
     "document", "a company with no shareholders"),
    ("views/document.stet", "holdings[0].company == company.id", "holdings[0].owner == company.id",
     "document", "where the circle closes"),
    ("views/document.stet", "if state.finished_on is none", "if state.form.signed_on is none",
     "finishing", "a saved signature"),
    ("views/document.stet", "on {locale.date(day)}", "on {locale.date(max(day, state.today))}",
     "finishing", "the day of signing"),
    ("state.stet", "    @today = local_date()\n", "",
     "people", "while the page is open"),
    ("entries.stet", "is_filled_in(@name + @detail)", "is_filled_in(@name)",
     "finishing", "typed without a name"),
    ("rules/report.stet", "rule: declared.threshold.rule", "rule: :more_than",
     "finishing", "the download follows"),
    ("rules/report.stet", "needs_details(person)", "form.details.has(person.id)",
     "finishing", "the download follows"),
    ("views/shareholders.stet", "company.listed.to_length()", "company.share.to_length()",
     "shareholders", "each gauge"),
    ("rules/structure.stet", " + @shareholders(company).map(holding => holding.owner)", "",
     "shareholders", "offered again"),
    ("views/holding_row.stet", '"Closes a circle"', '"0% of the business"',
     "shareholders", "its own shares"),
    ("rules/wording.stet", "{first} owns part of itself", "It owns part of itself",
     "shareholders", "its own shares"),
    ("state.stet", "field != @last_field", "@last_field is none",
     "toolbar", "a step of its own"),
    ("state.stet", "@saved.set(next)\n  @last_field = none", "@saved.set(next)",
     "toolbar", "a step of its own"),
    ("state.stet", "  @history.record(@form)\n", "",
     "finishing", "just the signature"),
    ("views/corrections.stet", "it.combine(", "it.structure.combine(",
     "corrections", "the details that were given"),
    ("rules/declaration/doubts.stet", "not @form.told_apart.has(pair)", "not @form.told_apart.any(it => it.0 == pair.0)",
     "corrections", "answer for a third"),
    ("views/holding_row.stet", "it.remove_holding(", "it.structure.remove(",
     "shareholders", "a removed person"),
    ("rules/report.stet", "flows.map(flow => Holding", "flows.filter(it => as_ratio(it.link.stake) != \"1\").map(flow => Holding",
     "finishing", "wholly owned"),
    ("rules/report.stet", "flows.map(flow => Holding", "flows.filter(it => it.link.stake.to_length() > 0.001).map(flow => Holding",
     "../rules/report", "each listed holding"),
    ("rules/report.stet", "flows.map(flow => Holding", "flows.filter(it => listed.shareholders(it.link.holding.company).size < 4).map(flow => Holding",
     "../rules/report", "each listed holding"),
    ("rules/report.stet", "as_ratio(flow.link.stake)", "as_ratio(declared.owned.trace.share_of(flow.link.holding.owner))",
     "../rules/report", "each listed holding"),
    ("rules/control.stet", "  part.exceeds(half())", "  not half().exceeds(part)",
     "../rules/control", "a plain model"),
    ("rules/declaration/grounds.stet", " and @form.structure.has_holding(person.id)", "",
     "../rules/report", "just those with a ground"),
    ("rules/declaration/grounds.stet", ":senior_manager) and @needs_manager()", ":senior_manager)",
     "../rules/report", "just those with a ground"),
    ("rules/threshold.stet", "usual().line, control.half()]", "usual().line, control.half().plus(@line)]",
     "grounds", "never rounded onto a line"),
    ("rules/signature.stet", "is_signed_for_all_grounds: true", "is_signed_for_all_grounds: false",
     "../old_forms", "signed again"),
    ("views/roles.stet", "it.remove_role(", "it.structure.dismiss(",
     "roles", "their role are gone"),
    ("rules/report.stet", "share: as_ratio(company.own_share)", "share: as_ratio(company.share)",
     "../rules/report", "exactly 100%"),
    ("rules/ownership.stet", "it.company == id and walked.closes_circle(it)", "it.owner == id and walked.closes_circle(it)",
     "../rules/ownership", "a marked company's own"),
    ("chart/content.stet", "not company.has_gap()", "not company.unlisted().is_positive()",
     "chart", "only its listed shareholders"),
    ("views/shares.stet", "it.own_share", "it.share",
     "shares", "its own part"),
    ("rules/signature.stet", "is_signed_for_all_holdings: true", "is_signed_for_all_holdings: false",
     "../old_forms", "ignored the holdings"),
    ("views/shares.stet", "in @table.page key", "in @table.page[..min(@table.page.size, 200)] key",
     "../app", "all of a declaration"),
    ("rules/lookalikes.stet", " or is_within(second, first)", "",
     "../rules/lookalikes", "all the other's words"),
    ("rules/warnings.stet", "company.has_gap()", "company.unlisted().is_positive()",
     "../rules/warnings", "the proved rule"),
    ("rules/warnings.stet", "supposed.stake_of(person.id)", "supposed.stake_of_someone_new()",
     "../rules/warnings", "the warnings cover"),
    ("views/corrections.stet", "  entries.hand_over(duplicate, kept)\n", "",
     "corrections", "by correcting a name"),
]


def is_caught(project, file, right, slip, tests, title):
    path = project / "site/src" / file
    source = path.read_text()
    if source.count(right) != 1:
        sys.exit(f"{file} should have this just once, so update the list: {right}")

    path.write_text(source.replace(right, slip))
    command = ["stet", "test", f"site/src/views/{tests}.tests", "--only", title]
    run = subprocess.run(command, cwd=project, capture_output=True, text=True)
    path.write_text(source)

    # A slip that doesn't compile, or a test that runs out of time, shows nothing.
    return run.returncode != 0 and "| expect " in run.stdout + run.stderr


def main():
    missed = 0
    with tempfile.TemporaryDirectory() as folder:
        project = pathlib.Path(folder) / "project"
        left_out = shutil.ignore_patterns(".git", "tmp", "dist")
        shutil.copytree(pathlib.Path(__file__).resolve().parents[1], project, symlinks=True, ignore=left_out)
        for row in SLIPS:
            caught = is_caught(project, *row)
            missed += not caught
            print("caught" if caught else "MISSED", row[0], row[1].strip(), flush=True)

    sys.exit(1 if missed else 0)


main()
