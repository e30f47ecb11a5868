// Writes unpacked music as text in the standard layout, which has one space between notes, and a
// blank line before each part that isn't at the top.
import ./archive { Archive }
import ./page { Ending, Page, all_endings, are_for }
import ./score { Unpacked }
import ./score_text { bar_text, bars_text }
import ./stops { out_of_step }

// The text of the parts from `first_part` to the last that the music has a stave for.
pub type Printout {
  heading: Text,
  names: List<Text>,
  pub readonly score: Unpacked,
  pub readonly first_part: Size,
  endings: List<Ending>,
}
  claim are_for(@endings, @score) and @score.music.layout.staves.size <= @names.size
  claim every part, stave in @score.music.layout.staves {
    part < @first_part or @score.music.layout.has_part(stave)
  }

pub spec fn Printout.text(self) -> [u8] { @heading.bytes + @lines(@start(), @end()) }

// `start` and `end` are positions in the layout, where the bar at a stave's head stands for the
// line with the part's name.
spec fn Printout.lines(self, start: Int, end: Int) -> [u8] {
  decreases end - start

  if end <= start { [] } else { @lines(start, end - 1) + @line(end - 1) }
}

spec fn Printout.line(self, at: Int) -> [u8] {
  part = @score.music.layout.staves.find_where(stave => stave.head == at)
    else return bar_text(@score, at)
  gap: [u8] = if part == @first_part and @heading.is_empty() { [] } else { ['\n'] }
  gap + "part ".bytes + @names[part].bytes + ['\n']
}

fn Printout.start(self) -> Size {
  @score.music.layout.staves.get(@first_part)?.head else @end()
}

fn Printout.end(self) -> Size { @score.music.layout.ends.size }

pub fn Printout.new(opened: Archive, take score: Unpacked, first_part: Size) -> Printout {
  claim never panics except [out_of_step]

  // It's of the music and the parts that were asked for, and each part has its own name.
  claim identical(result.score, old score) and result.first_part == first_part
  claim every part, section in opened.sections { result.names.get(part) == section.name }

  layout = score.music.layout
  if layout.staves.size > opened.sections.size { out_of_step() }
  for part in first_part..layout.staves.size {
    stave = layout.staves[part]
    if stave.bar_count > 0 and layout.ends[stave.head + 1] == 0 { out_of_step() }
  }

  Printout {
    heading: opened.heading.map(line => "{line}\n").join(""),
    names: opened.names(),
    first_part,
    endings: all_endings(score),
    score,
  }
}

fn Printout.print(self, start: Size, end: Size, edit page: Page) {
  proved require @start() <= start < end <= @end()
  claim never panics
  claim page.text() == @lines(start, end)

  page.clear()
  staves = @score.music.layout.staves
  var at = start, part = staves.partition_point(stave => stave.head <= start) - 1
  while at < end {
    invariant start <= at <= end and page.text() == @lines(start, at)
    invariant at == end
      or (@first_part <= part < staves.size and staves[part].head <= at < staves[part].end())

    stave = staves[part]
    if at == stave.head {
      @print_name(part, edit page)
      at += 1
    }

    stop = min(min(end, stave.end()), at + 64)
    page.add_bars(@score, @endings, at, stop)
    proof lines_of_bars(self, part, start, at, stop)
    at = stop
    if at == stave.end() { part += 1 }
  }
}

fn Printout.print_name(self, part: Size, edit page: Page) {
  proved require part < @score.music.layout.staves.size
  claim never panics
  claim page.text() == (old page).text() + @line(@score.music.layout.staves[part].head)

  page.add(if part == @first_part and @heading.is_empty() { "part " } else { "\npart " })
  page.add(@names[part])
  page.add("\n")
}

proof fn lines_of_bars(printout: Printout, part: Size, start: Int, at: Int, end: Int) {
  spec staves = printout.score.music.layout.staves

  require part < staves.size, start <= at, staves[part].head < at <= end <= staves[part].end()

  claim printout.lines(start, end) == printout.lines(start, at) + bars_text(printout.score, at, end)
}

proof fn lines_in_two(printout: Printout, start: Int, middle: Int, end: Int) {
  require start <= middle <= end
  claim printout.lines(start, end) == printout.lines(start, middle) + printout.lines(middle, end)
}

// A page is small enough to stay in the cache. With fewer than a batch of them, it's quicker to
// make them one at a time than to find memory for them all.
const batch_pages = 32

pub type LineCount = Int where 0 < it <= 1024

// A page, and the lines that it's for.
data Sheet { start: Size = 0, end: Size = 0, page: Page = Page() }

// Gives out a printout's text in pieces, each of which ends with a line. The pages from
// `next_sheet` on are ready, and begin with the line `at`.
pub type Pages {
  pub readonly printout: read Printout,
  page_lines: LineCount,
  has_begun: Bool = false,
  at: Size,
  sheets: List<Sheet> = [],
  next_sheet: Size = 0,
}
  claim @printout.start() <= @at <= @printout.end()
    and (@has_begun or (@at == @printout.start() and @next_sheet == 0))
  claim @next_sheet <= @sheets.size and follow_on(@sheets, @next_sheet, @at, @printout.end())
  claim every sheet in @sheets { sheet.page.text() == @printout.lines(sheet.start, sheet.end) }

spec fn follow_on(sheets: [Sheet], first: Size, start: Int, limit: Int) -> Bool {
  every k in first..sheets.size {
    sheets[k].start < sheets[k].end <= limit
      and sheets[k].start == if k == first { start } else { sheets[k - 1].end }
  }
}

// All the pieces so far.
pub spec fn Pages.given(self) -> [u8] {
  if @has_begun {
    @printout.heading.bytes + @printout.lines(@printout.start(), @at)
  } else {
    []
  }
}

pub fn Pages.new(printout: Printout, page_lines: LineCount = 1024) -> Pages {
  claim never panics
  claim result.given().size == 0 and identical(result.printout, printout)

  Pages { printout, page_lines, at: printout.start() }
}

pub fn Pages.piece(self) -> [u8] {
  claim never panics

  if @next_sheet == 0 { @printout.heading.bytes } else { @sheets[@next_sheet - 1].page.text() }
}

// Moves on to the next piece, or returns false if there's none.
pub fn Pages.advance(edit self) -> Bool {
  // Nothing that has been unpacked can crash the printer, and its pieces make up the whole text.
  claim never panics
  claim if result {
    @given() == (old self).given() + @piece()
  } else {
    @given() == @printout.text() and @given() == (old self).given()
  }

  if not replace(edit @has_begun, true) { return true }
  if @at == @printout.end() { return false }
  if @next_sheet == @sheets.size {
    @printout.print_batch(@at, @page_lines, edit @sheets)
    @next_sheet = 0
  }

  proof lines_in_two(@printout, @printout.start(), @at, @sheets[@next_sheet].end)
  (@at, @next_sheet) = (@sheets[@next_sheet].end, @next_sheet + 1)
  true
}

fn Printout.print_batch(self, start: Size, page_lines: LineCount, edit sheets: List<Sheet>) {
  proved require @start() <= start < @end()
  claim never panics
  claim sheets.size > 0 and follow_on(sheets, 0, start, @end())
  claim every sheet in sheets { sheet.page.text() == @lines(sheet.start, sheet.end) }

  most = if @end() - @start() < batch_pages * page_lines { 1 } else { batch_pages }
  sheets.grow_to(most, Sheet {})
  var at = start, count: Size = 0
  while count < most and at < @end() {
    invariant count <= most <= sheets.size and follow_on(sheets[..count], 0, start, @end())
    invariant at >= start and at == if count == 0 { start } else { sheets[count - 1].end }
    invariant every k in 0..count { sheets[k].start >= start }

    sheets[count].start = at
    at = min(at + page_lines, @end())
    sheets[count].end = at
    count += 1
  }

  sheets.truncate(count)
  sheets.parallel_each((_, edit sheet) => @print(sheet.start, sheet.end, edit sheet.page))
}

// Passes the text to `add` in pieces.
pub fn Printout.each_page<E>(self, add: fn([u8]) fails E, page_lines: LineCount = 1024) fails E {
  var pages = Pages(self, page_lines)
  while pages.advance() { add(pages.piece()) }
}
