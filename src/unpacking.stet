// Unpacks parts on demand, so that extracting one leaves alone those that it doesn't follow.
//
// One core reads each part's bits into a script, while another plays the scripts that are ready.
must only panic explicitly

import parallel
import ./archive { Archive, Unreadable }
import ./codes { Malformed }
import ./music { Stave }
import ./part_reader { Settings }
import ./passage { Passage }
import ./player { Player }
import ./score { Unpacked }
import ./score_reader { ScoreReader, bars_to_allow }
import ./script { Playable, Script }

pub fn all_parts(opened: Archive) -> Unpacked fails Unreadable {
  unpack(opened, 0, opened.sections.size, keeps_passages: false).0
}

// The same, with each part's passages.
pub fn with_passages(opened: Archive) -> (Unpacked, List<List<Passage>>) fails Unreadable {
  unpack(opened, 0, opened.sections.size, keeps_passages: true)
}

pub fn one_part(opened: Archive, part: Size) -> Unpacked fails Unreadable {
  require part < opened.sections.size

  unpack(opened, part, part + 1, keeps_passages: false).0
}

// Unpacks the parts from `start` up to `end`, and those that they follow.
fn unpack(
  opened: Archive,
  start: Size,
  end: Size,
  keeps_passages: Bool,
) -> (Unpacked, List<List<Passage>>) fails Unreadable {
  require end <= opened.sections.size

  sections = opened.sections[..end]
  staves = music.staves_for(sections.map(bars_to_allow))
  sizes = sections.map(section => section.bits.size)

  // It takes time to start a thread, and to hand it each part.
  is_worth_sharing = sizes.sum(size => i128(size)) > 20_000 + 200 * i128(sections.size)
  agenda = parallel.work_through(
    Agenda {
      reader: ScoreReader(opened.vocabulary, staves, start, Settings { keeps_passages }),
      script_size: sizes.max() else 0,
    },
    at_once: if is_worth_sharing { 2 } else { 1 },
    next: (edit waiting) => waiting.next_job(),
    run: (take job) => run(job, opened, staves) catch _ { none },
    finish: (edit waiting, take job) => waiting.finish(job),
  )

  agenda.into_results()
}

// A job takes the reader or the player, and gives it back unless it finds damage.
type Job = prepare | read(ScoreReader, Script) | play(Player, Playable)

type Done = prepared(Player) | read(ScoreReader, Playable) | played(Player, Script, List<Passage>)

// How many scripts may wait to be played.
const max_ready = 3

data Agenda {
  reader: ScoreReader?,
  script_size: Size,
  player: Player? = none,
  has_begun: Bool = false,
  was_playing: Bool = false,
  ready: Deque<Playable> = Deque(),
  spare: List<Script> = [],  // only kept so that their memory is reused
  plans: List<List<Passage>> = [],
}

fn Agenda.into_results(take self) -> (Unpacked, List<List<Passage>>) fails Unreadable {
  Agenda { reader: some(_), player: some(player), plans, .. } = take self else fail :damaged
  (player.into_unpacked(), plans)
}

// A core goes on with the same kind of job if it can, since that's what it has in its cache.
fn Agenda.next_job(edit self) -> Job? {
  if @was_playing { @next_play() else @next_read() } else { @next_read() else @next_play() }
}

fn Agenda.next_play(edit self) -> Job? {
  if not replace(edit @has_begun, true) { return :prepare }
  if @ready.is_empty() { return none }
  :play(try @player.take(), try @ready.pop_front())
}

fn Agenda.next_read(edit self) -> Job? {
  if @ready.size >= max_ready or (@reader?.is_done() else true) { return none }
  :read(try @reader.take(), @spare.pop() else Script(@script_size))
}

fn run(take job: Job, opened: Archive, staves: [Stave]) -> Done? fails Malformed {
  proved require music.are_in_order(staves)

  match take job {
    :prepare => :prepared(Player(opened.vocabulary, staves))
    :read(waiting, spare) => {
      (reader, part) = waiting.read_part(opened.sections, spare)
      :read(reader, part)
    }
    :play(waiting, part) => {
      player = waiting.play(part)
      plan = copy part.script.passages
      :played(player, part.into_spare(), plan)
    }
  }
}

fn Agenda.finish(edit self, take job: Done?) {
  @was_playing = job is not some(:read(_, _))
  match take job {
    some(:prepared(player)) => @player = player
    some(:read(reader, script)) => {
      @reader = reader
      @ready.push_back(script)
    }
    some(:played(player, script, plan)) => {
      @player = player
      @plans.push(plan)
      @spare.push(script)
    }
    none => {}
  }
}
