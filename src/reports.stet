// The routes that show a day's runs, and what each change was worth.
import format
import json { Json }
import server/http { Request, SignedIn }
import server/verbs { Verbs }
import ./access
import ./brief { Brief }
import ./comparisons { Comparison }
import ./day { Day }
import ./findings { Findings }
import ./lines { Line }
import ./runs { Lap, Run }
import ./state { database }
import ./verdict { Verdict }
import ./views { NamedAdjustment, NamedSetup, NamedTrial }

pub fn add_routes(edit router: http.Router<Text>) {
  router.read("GET /days/:id/report", show_report)
  router.read("GET /days/:id/runs", list_runs)
}

data Report is Json { best_setup: NamedSetup, total_gain_ms: Int, changes: List<LineView> }

data LineView {
  adjustment: format.Flat<NamedAdjustment>,
  verdict: Verdict,
  kept: Bool,
  gain_ms: Int,
  margin_ms: Int,
  comparisons: List<ComparisonView>,
}

// `runs` has the numbers of the baseline run before, the trial and the baseline run after.
data ComparisonView { runs: [Int; 3], gain_ms: Int, margin_ms: Int }

fn show_report(caller: SignedIn<Text>, request: Request, id: Str) -> Report {
  database.read(request, state => report(access.day(state, caller, id)))
}

fn report(day: Day) -> Report {
  claim shows(result, findings.review(day.progress.brief, day.progress.runs), day.progress.brief)

  brief = day.progress.brief
  found = day.progress.review()
  Report {
    best_setup: views.named_setup(brief, found.best.setup),
    total_gain_ms: found.best.gain_ms,
    changes: List.filled_by(
      found.lines.size,
      at => line_view(brief, found.lines[at], found.is_kept(at)),
    ),
  }
}

fn line_view(brief: Brief, line: Line, kept: Bool) -> LineView {
  LineView {
    adjustment: format.Flat(views.named_adjustment(brief, line.adjustment)),
    verdict: line.worth.verdict,
    kept,
    gain_ms: line.worth.gain_ms,
    margin_ms: line.worth.margin_ms,
    comparisons: line.comparisons.map(comparison_view),
  }
}

fn comparison_view(comparison: Comparison) -> ComparisonView {
  Comparison { before, trial, after, estimate } = comparison
  ComparisonView {
    runs: [before + 1, trial + 1, after + 1],
    gain_ms: estimate.gain_ms,
    margin_ms: estimate.margin_ms,
  }
}

type RunNumber = Int where it >= 1
type PageSize = Int where 1 <= it <= 100
data Wanted is http.Query { from: RunNumber = 1, limit: PageSize = 100 }
data RunList is Json { runs: List<RunView>, next: Int? }

data RunView {
  run: Int,
  stint: Int,
  ended_at: Moment,
  setup: NamedSetup,
  testing: NamedTrial?,  // none for a baseline run
  usable: Bool,
  laps: List<Lap>,
}

fn list_runs(caller: SignedIn<Text>, request: Request, id: Str, wanted: Wanted) -> RunList {
  database.read(request, state => {
    progress = access.day(state, caller, id).progress
    first = min(wanted.from - 1, progress.runs.size)
    end = min(first + wanted.limit, progress.runs.size)
    RunList {
      runs: List.filled_by(
        end - first,
        i => run_view(progress.brief, first + i, progress.runs[first + i]),
      ),
      next: if end < progress.runs.size { end + 1 } else { none },
    }
  })
}

fn run_view(brief: Brief, position: Int, run: Run) -> RunView {
  RunView {
    run: position + 1,
    stint: run.stint + 1,
    ended_at: run.ended_at,
    setup: views.named_setup(brief, run.setup),
    testing: run.trial.map(trial => views.named_trial(brief, trial)),
    usable: run.is_usable(),
    laps: run.laps,
  }
}

// ## What the claims mean

// The report has the best setup, and each line that was found.
spec fn shows(report: Report, found: Findings, brief: Brief) -> Bool {
  views.names(report.best_setup, found.best.setup, brief)
    and report.total_gain_ms == found.best.gain_ms
    and report.changes.size == found.lines.size
    and every at, view in report.changes {
      shows_line(view, found.lines[at], brief) and view.kept == found.best.links.has(at)
    }
}

spec fn shows_line(view: LineView, line: Line, brief: Brief) -> Bool {
  NamedAdjustment { setting, from, to } = view.adjustment.value
  brief.settings.get(line.adjustment.setting)?.name == setting
    and (from, to) == (line.adjustment.from, line.adjustment.to)
    and view.verdict == line.worth.verdict
    and (view.gain_ms, view.margin_ms) == (line.worth.gain_ms, line.worth.margin_ms)
    and view.comparisons.size == line.comparisons.size
    and every i, shown in view.comparisons {
      Comparison { before, trial, after, estimate } = line.comparisons[i]
      (shown.runs[0], shown.runs[1], shown.runs[2]) == (before + 1, trial + 1, after + 1)
        and (shown.gain_ms, shown.margin_ms) == (estimate.gain_ms, estimate.margin_ms)
    }
}
