// Shortcuts that scenes use to set up a trial.
import calls { Edit, ExportCall, Seen }
import server/scenarios { Call, Reply, TestClient }
import ../share/fit { Report, rating }
import ../share/jacket { Area, Sheet, SizeName, TrialDetails }
import ../share/size_chart { Length, Measurement, SizeChart, SizeRange, body, usual_chart }
import ./account { joined }
import ./fittings
import ./review { ListedFitting }
import ./revisions
import ./trials
import ./wearing

pub data TestTrial { id: Text, revision_id: Text, code: Text }

pub fn small_sheet() -> Sheet {
  Sheet {
    sizes: ["S", "M", "L", "XL"],
    areas: [
      Area { name: "Shoulders", zone: :shoulders },
      Area { name: "Cuffs", zone: :cuffs },
      Area { name: "Waist", zone: :waist },
    ],
  }
}

// The sizes are S, M and L, and the one area is Shoulders.
pub fn shoulders_sheet() -> Sheet {
  Sheet { sizes: ["S", "M", "L"], areas: [Area { name: "Shoulders", zone: :shoulders }] }
}

pub fn charted_sheet(chart: SizeChart = usual_chart()) -> Sheet {
  Sheet { ..shoulders_sheet(), chart }
}

pub fn draft_trial(
  cutter: TestClient,
  name: Str = "Turnout coat",
  sheet: Sheet = small_sheet(),
) -> TestTrial {
  id = cutter.send(Server.trials.create(TrialDetails { name }))
  shown = cutter.send(Server.trials.one(id))
  set_sheet(cutter, shown.revisions[0].id, sheet)
  TestTrial { id, revision_id: shown.revisions[0].id, code: shown.code }
}

pub fn open_trial(
  cutter: TestClient,
  name: Str = "Turnout coat",
  sheet: Sheet = small_sheet(),
) -> TestTrial {
  trial = draft_trial(cutter, name, sheet)
  set_open(cutter, trial.revision_id, true)
  trial
}

pub fn charted_trial(cutter: TestClient, chart: SizeChart = usual_chart()) -> TestTrial {
  open_trial(cutter, sheet: charted_sheet(chart))
}

pub fn saved_sheet(cutter: TestClient, revision_id: Str) -> Sheet {
  cutter.send(Server.revisions.one(revision_id)).sheet
}

pub fn set_sheet(cutter: TestClient, revision_id: Str, sheet: Sheet) {
  seen = cutter.send(Server.revisions.one(revision_id))
  _ = cutter.send(Server.revisions.update(revision_id, Edit.of(seen.sheet, sheet)))
}

pub fn set_open(cutter: TestClient, revision_id: Str, is_open: Bool) {
  seen = cutter.send(Server.revisions.one(revision_id))
  cutter.send(Server.revisions.set_open(Seen.of(seen), is_open))
}

pub fn wearer_on(trial: TestTrial, name: Str) -> TestClient {
  wearer = joined(name)
  wearer.send(Server.wearing.join(trial.code))
  wearer
}

// A report on the small sheet. Each area has a letter for standing, reaching and crawling, so "RTL"
// is right, tight and loose.
pub fn report(size: Str, shoulders: Str = "RRR", cuffs: Str = "RRR", waist: Str = "RRR") -> Report {
  Report {
    size,
    ratings: [rating("Shoulders", shoulders), rating("Cuffs", cuffs), rating("Waist", waist)],
  }
}

// A report on the charted sheet, with one letter for how the shoulders count.
pub fn measured_report(size: Str, chest: Length, waist: Length, shoulders: Str = "R") -> Report {
  Report { size, ratings: [rating("Shoulders", "RR{shoulders}")], measurements: body(chest, waist) }
}

pub fn first_save(revision_id: Str, first: Report) -> ExportCall<Report?> {
  Server.fittings.save(revision_id, Edit.of(none, some(first)))
}

// Someone new joins the trial, and sends a fitting of its first revision.
pub fn wear(trial: TestTrial, name: Str, answers: Report) {
  _ = wearer_on(trial, name).send(first_save(trial.revision_id, answers))
}

pub fn saved_report(wearer: TestClient, revision_id: Str) -> Report? {
  wearer.send(Server.wearing.my_jacket(revision_id)).revision.report
}

pub fn correct(wearer: TestClient, revision_id: Str, corrected: Report) {
  change = Edit.of(saved_report(wearer, revision_id), some(corrected))
  _ = wearer.send(Server.fittings.save(revision_id, change))
}

pub fn withdraw(wearer: TestClient, revision_id: Str) {
  seen = saved_report(wearer, revision_id) else panic("they have a fitting")
  wearer.send(Server.fittings.withdraw(revision_id, Seen.of(seen)))
}

// A wearer's fitting, as a cutter sees it when they decide whether it counts.
pub fn seen_fitting(cutter: TestClient, revision_id: Str, wearer: Str) -> Seen<ListedFitting> {
  listed = cutter.send(Server.review.list(revision_id))
  Seen.of(listed.first_where(it => it.wearer == wearer) else panic("they have a fitting"))
}

pub fn count_anyway(cutter: TestClient, id: Str, wearer: Str) {
  cutter.send(Server.review.count_anyway(id, seen_fitting(cutter, id, wearer)))
}

pub fn set_aside(cutter: TestClient, id: Str, wearer: Str) {
  cutter.send(Server.review.set_aside(id, seen_fitting(cutter, id, wearer), "No liner"))
}

pub fn open_next_revision(cutter: TestClient, trial: TestTrial) -> Text {
  id = cutter.send(Server.revisions.add(trial.id))
  set_open(cutter, id, true)
  id
}

// The shoulders are tight throughout, the cuffs are loose in S and M, and the waist is tight in M.
// XL has only two wearers, whose answers would change all three verdicts if they counted.
pub fn worn_trial(cutter: TestClient) -> TestTrial {
  trial = open_trial(cutter)
  var anns = report("S", "RTR", cuffs: "LLL")
  anns.ratings[0].note = "Pulls at the seam"
  for (name, answers) in [
    ("ann", anns),
    ("bo", report("S", "TTT", cuffs: "LRR")),
    ("cy", report("S", "LLT", cuffs: "RRL", waist: "RRT")),
    ("di", report("M", "RTT", cuffs: "LRR", waist: "TRR")),
    ("ed", report("M", "RTR", cuffs: "LLR", waist: "TTT")),
    ("flo", report("M", "RRR", cuffs: "LLT", waist: "RRT")),
    ("gus", report("M", "LRR")),
    ("hal", report("L", "RTR")),
    ("ivy", report("L", "RRT", waist: "LRR")),
    ("jo", report("L", "RRR")),
    ("kim", report("XL", "RRR", cuffs: "LLL", waist: "TTT")),
    ("lee", report("XL", "RRR", cuffs: "LLL", waist: "TTT")),
  ] {
    wear(trial, name, answers)
  }

  trial
}

// Bars divide the sizes, and each word is a wearer, who is named as in "M2". `answers` makes their
// report from their size and their word.
pub fn wear_sizes(
  trial: TestTrial,
  wearers: Str,
  sizes: [SizeName] = small_sheet().sizes,
  answers: fn(Str, Str) -> Report,
) {
  for position, words in wearers.split('|').list() {
    size = sizes[position]
    for i, word in words.words().list() { wear(trial, "{size}{i}", answers(size, word)) }
  }
}

// Each word is what a wearer says of the shoulders. They all say the same of the other areas.
pub fn wear_shoulders(trial: TestTrial, wearers: Str, waist: Str = "RRR") {
  wear_sizes(trial, wearers, (size, shoulders) => report(size, shoulders, waist: waist))
}

// Every size has the range 90–100 for each of these measurements.
pub fn even_chart(sizes: [SizeName], names: [Str] = ["Chest", "Waist"]) -> SizeChart {
  ranges = sizes.map(size => SizeRange { size, low: 90, high: 100 })
  SizeChart { unit: :centimeters, measurements: names.map(name => Measurement { name, ranges }) }
}

// Sends what the types rule out, by changing the text of a valid call.
pub fn send_altered(call: Call, valid: Str, altered: Str) -> Reply {
  expect call.body.contains(valid)
  Call { ..call, body: call.body.replace(valid, altered) }.send()
}

// Wearers whose sizes suit them give RRR in S, RRT in M and RRR in L, and are named as in "M2". Ben
// and Bob, whom only L suits, wear M and say tight. Nobody is measured if there's no chart.
pub fn trial_with_two_in_the_wrong_size(cutter: TestClient, has_chart: Bool = true) -> TestTrial {
  trial = open_trial(cutter, sheet: if has_chart { charted_sheet() } else { shoulders_sheet() })
  var crew = ["ben", "bob"].map(name => (Text(name), measured_report("M", 108, 90, "T")))
  for i in 0..3 {
    crew.push(("S{i}", measured_report("S", 92, 78)))
    crew.push(("M{i}", measured_report("M", 100, 86, if i == 2 { "T" } else { "R" })))
    crew.push(("L{i}", measured_report("L", 108, 94)))
  }

  for (name, answers) in crew {
    sent = if has_chart { answers } else { Report { ..answers, measurements: [] } }
    wear(trial, name, sent)
  }

  trial
}
