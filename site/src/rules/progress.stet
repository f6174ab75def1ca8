// What's saved between sessions. Its stitches are put to the rules when it's read, and routed
// afresh if they fail, so a save that's been tampered with can't bring in a bad one.
import json { Json }
import ./bear
import ./bench { Bench }
import ./geometry { Coordinate, Disc, Point, Segment }
import ./mending { Mending, Patch }
import ./polygon { Polygon }
import ./scrap { Fabric, Scrap }
import ./seam
import ./wear { Puzzle }

// Older patches than this have been covered over or have worn away.
const visits_that_show = 12

// No scrap that's dealt comes near these limits.
const largest_scrap_radius = 500
type MatPoint = Point where it.x.abs() <= 1500 and it.y.abs() <= 1500

pub type Hearts = Int where 1 <= it <= 3

pub data SavedScrap {
  id: u8,
  fabric: Fabric,
  corners: List<MatPoint>,
  at: MatPoint?,
  degrees: u16,
  // Each is the x and y of one end and then of the other, which takes a third of a Segment's JSON.
  // A loose scrap has none, and nor does a patch from before stitches were saved.
  stitches: List<[Coordinate; 4]> = [],
}

pub data SavedBench { sewn: List<SavedScrap>, loose: List<SavedScrap> }

// A visit that's over.
pub data Repair { holes: List<Disc>, sewn: List<SavedScrap>, thread_used: Int, hearts: Hearts }

// Another go at a visit that's in the album.
pub data SecondTry { visit: Int, bench: SavedBench }

// `bench` is the visit in hand, which waits there during a second try.
pub data Progress {
  repairs: List<Repair> = [],
  bench: SavedBench? = none,
  second_try: SecondTry? = none,
}

pub Progress is Json

// These are all of the ways in which play changes a save, apart from emptying the album.
pub type Change =
  | work(SavedBench)
  | finish_visit(Repair)
  | work_on_try(SecondTry)
  | give_up_try
  | finish_try(Repair)

// How much of a save couldn't be read: all of it, the visit in hand, some of the sewing that's on
// the mat, a second try, or both that and some of the visit in hand.
pub type Loss = game | visit | sewing | second_try | try_and_work

// The rest of a save whose second try can't be decoded.
data WithoutTry { repairs: List<Repair>, bench: SavedBench? = none }
WithoutTry is Json

// This stands in for that try. It's for no visit, so it's reported and dropped as any such try is.
const garbled_try = SecondTry { visit: -1, bench: SavedBench { sewn: [], loose: [] } }

// Every version has saved its album, even when that's empty. So JSON that has none is a damaged
// save, and mustn't pass for a new game.
pub fn read(text: Str) -> Progress? {
  has_album = json.parse(text).at("repairs").has_value() catch _ { false }
  if not has_album { return none }
  if json.try_decode<Progress>(text) is some(whole) { return whole }

  WithoutTry { repairs, bench } = try json.try_decode<WithoutTry>(text)
  Progress { repairs, bench, second_try: garbled_try }
}

// The visit that the saved try is for. It's none unless that's in the album.
pub fn Progress.tried_visit(self) -> Size? {
  claim match result {
    some(visit) => visit < @repairs.size and @second_try?.visit == Int(visit)
    none => not (@second_try is some(saved) and 0 <= saved.visit < @repairs.size)
  }

  visit = try @second_try?.visit
  if 0 <= visit < @repairs.size { Size(visit) } else { none }
}

pub fn Progress.after(self, change: Change) -> Progress {
  // No photo is lost, and none has its stitches go up or its hearts down.
  claim result.repairs.size >= @repairs.size
  claim every visit, was in @repairs {
    result.repairs[visit].thread_used <= was.thread_used
      and result.repairs[visit].hearts >= was.hearts
  }

  // A try adds no photo, and leaves alone the visit in hand and every photo but its own.
  claim if change is :work_on_try(_) | :give_up_try | :finish_try(_) {
    result.bench == @bench
      and result.repairs.size == @repairs.size
      and every visit, was in @repairs {
        result.repairs[visit] == was or @second_try?.visit == visit
      }
  }

  claim match change {
    :work(bench) => result == Progress { repairs: @repairs, bench }
    :finish_visit(repair) =>
      result.repairs == @repairs + [repair] and result.bench is none and result.second_try is none
    :work_on_try(saved) => result.repairs == @repairs and result.second_try == saved
    :give_up_try => result.repairs == @repairs and result.second_try is none
    :finish_try(repair) => result.second_try is none and every visit, was in @repairs {
      is_better = repair.thread_used < was.thread_used and repair.hearts >= was.hearts
      result.repairs[visit] == if @second_try?.visit == visit and is_better { repair } else { was }
    }
  }

  // If there's a saved try while the visit in hand is being worked on, it couldn't be read.
  match change {
    :work(bench) => Progress { repairs: @repairs, bench, second_try: none }
    :finish_visit(repair) => Progress {
      repairs: @repairs + [repair],
      bench: none,
      second_try: none,
    }
    :work_on_try(second_try) => Progress { ..self, second_try }
    :give_up_try => Progress { ..self, second_try: none }
    :finish_try(repair) => {
      var repairs = @repairs
      if @tried_visit() is some(visit) and repair.beats(repairs[visit]) { repairs[visit] = repair }
      Progress { repairs, bench: @bench, second_try: none }
    }
  }
}

// Whether a try replaces this photo. Fewer stitches earn no fewer hearts, unless the photo comes
// from an edited save.
pub fn Repair.beats(self, photo: Repair) -> Bool {
  @thread_used < photo.thread_used and @hearts >= photo.hearts
}

// The least thread that a try has to leave on the spool, to take fewer stitches than this photo. An
// edited save can have a photo that any try beats, or that none does.
pub fn Repair.thread_to_leave(self, spool: Size) -> Int? {
  claim every left in 0..=spool {
    (spool - left < @thread_used) == (result is some(least) and left >= least)
  }

  claim if result is some(least) { 0 <= least <= spool }

  if @thread_used <= 0 { none } else { max(spool - @thread_used + 1, 0) }
}

pub fn hearts_for(thread_used: Int, dealt: Puzzle) -> Hearts {
  if thread_used <= dealt.par {
    3
  } else if thread_used <= (dealt.par + dealt.spool) / 2 {
    2
  } else {
    1
  }
}

// So a try with fewer stitches always replaces a photo whose hearts were earned.
pub proof fn less_thread_loses_no_heart(less: Int, more: Int, dealt: Puzzle) {
  claim if less < more { hearts_for(less, dealt) >= hearts_for(more, dealt) }
}

// The most thread that earns a gold thimble: nine tenths of par, rounded down.
pub fn thimble_limit(dealt: Puzzle) -> Int {
  claim 10 * result <= 9 * dealt.par < 10 * (result + 1)

  (9 * dealt.par).floor_div(10)
}

pub fn Repair.of(work: Mending, dealt: Puzzle) -> Repair {
  claim result.thread_used == work.patches.sum(patch => patch.stitches.size)

  Repair {
    holes: work.holes,
    sewn: work.patches.map(SavedScrap.of_patch),
    thread_used: work.thread_used(),
    hearts: hearts_for(work.thread_used(), dealt),
  }
}

// The patches that he's wearing after these repairs, from the oldest to the newest. A stitch is
// left out if a fresh hole has worn through it, and so is a patch that could never have been sewn
// where the save has it.
pub fn old_patches(repairs: [Repair], fresh_holes: [Disc]) -> List<Patch> {
  claim every patch in result { seam.are_safe(patch.stitches, fresh_holes) }
  claim every patch in result { mending.spares_him(patch.outline) }
  claim every patch in result { patch.outline == patch.scrap.outline() }

  var patches = List<Patch>()
  for repair in repairs[max(repairs.size - visits_that_show, 0)..] {
    var sewn = List<Segment>()
    for saved in repair.sewn {
      scrap = saved.restored() else continue
      outline = scrap.outline()
      if mending.part_under(outline) is not none or not bear.is_cloth(outline.center()) { continue }

      routed = seam.route(outline, repair.holes, others: sewn, saved: saved.seam()).stitches
      sewn.extend(routed)
      patches.push(Patch { scrap, outline, stitches: seam.survivors(routed, fresh_holes) })
    }
  }

  patches
}

pub fn SavedBench.of(work: Bench) -> SavedBench {
  SavedBench {
    sewn: work.mending.patches.map(SavedScrap.of_patch),
    loose: work.loose.map(SavedScrap.of),
  }
}

// It's none unless it has just this puzzle's scraps, whole or trimmed. A patch that breaks a rule
// comes back loose.
pub fn SavedBench.restored(self, dealt: Puzzle) -> Bench? {
  claim if result is some(work) { is_for(work, dealt) }

  scraps = (@sewn + @loose).filter_map(saved => saved.restored())
  if scraps.map(it => it.id).sorted() != dealt.scraps.map(it => it.id) { return none }

  var work = Bench.of(dealt)
  if not scraps.all(scrap => work.has_cloth_for(scrap)) { return none }

  for scrap in scraps { work.lay(scrap) }
  for saved in @sewn { work.sew(saved.id, saved: saved.seam()) }
  work
}

pub fn SavedBench.loss(self, dealt: Puzzle) -> Loss? {
  work = @restored(dealt) else return :visit
  if work.mending.patches.size < @sewn.size { :sewing } else { none }
}

spec fn is_for(work: Bench, dealt: Puzzle) -> Bool {
  work.dealt == dealt.scraps
    and work.mending.holes == dealt.holes
    and work.mending.spool == dealt.spool
}

fn SavedScrap.of(piece: Scrap) -> SavedScrap {
  SavedScrap {
    id: u8(piece.id),
    fabric: piece.fabric,
    corners: piece.shape.corners().map(corner => MatPoint(corner)),
    at: piece.at.map(center => MatPoint(center)),
    degrees: u16(piece.degrees),
  }
}

fn SavedScrap.of_patch(patch: Patch) -> SavedScrap {
  stitches = patch.stitches.map(it => [it.from.x, it.from.y, it.to.x, it.to.y])
  SavedScrap { ..SavedScrap.of(patch.scrap), stitches }
}

fn SavedScrap.seam(self) -> List<Segment> {
  @stitches.map(ends => Segment { from: Point(ends[0], ends[1]), to: Point(ends[2], ends[3]) })
}

fn SavedScrap.restored(self) -> Scrap? {
  shape = try Polygon.around(@corners)
  if shape.is_sliver() or shape.radius() > largest_scrap_radius { return none }
  Scrap { id: @id, fabric: @fabric, shape, at: @at, degrees: @degrees }
}
