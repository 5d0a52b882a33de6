// Reads the pictures to add or retag. Each line has an ID and then its tags, with spaces or tabs
// between.
//
// The input is cut into pieces of whole lines, and the cores parse a batch of them at a time. They
// share one dictionary, which learns the batch's new tags afterward.

import masks
import parallel
import ./dictionary { Dictionary }
import ./number_map { Id }
import ./postings { Number }
import ./ranks { NumberMap }
import ./segment_file { Encoded, TooManyPictures, max_pictures }
import ./terms { ids_ascend }

pub type BadInput =
  | not_utf8(line: Int)
  | bad_id(line: Int)
  | inner_return(line: Int)
  | no_line_feed(line: Int)
  | repeated(Id)

// Whether the last line needs one. Without it, the line may have been cut off.
pub type LineFeed = optional | required

const byte_order_mark: [u8; 3] = [0xef, 0xbb, 0xbf]

// Batches start small, while most tags are new, and grow to this many pieces.
const max_batch = 32

// The pieces are turned into lists in this many groups, side by side.
const group_count = 4

pub type Parser {
  unfinished: List<u8> = [],     // the start of a line
  waiting: List<List<u8>> = [],  // pieces that haven't been parsed
  pieces: List<Piece> = [],      // pieces that have been parsed, but not turned into lists
  groups: List<Lists> = [],
  dictionary: Dictionary,
  ids: List<Id> = [],
  lines: Int = 0,
  parsed_count: Int = 0,  // of pieces
  max_held: Size,
}

// Some pictures' tags, by their numbers in the dictionary.
type Piece { first: Size = 0, tags: List<u32> = [], ends: List<Size> = [] }

type Parsed {
  piece: Piece = Piece {},
  ids: List<Id> = [],
  new_tags: List<NewTag> = [],
  lines: Int = 0,
  problem: Problem? = none,  // what's wrong with the last of those lines
}

// A tag that wasn't in the dictionary: where it goes in the piece, and where it is in the text.
type NewTag { place: Size, start: Size, end: Size }

type Problem = not_utf8 | bad_id | inner_return

// It turns the pieces into lists whenever they have over `max_held` tags, so that a long input
// isn't held in both forms.
pub fn Parser.new(max_held: Size = 1 << 23) -> Parser {
  Parser { dictionary: Dictionary.new(), max_held }
}

// Takes the next bytes of the input, which may end anywhere.
pub fn Parser.add(edit self, take bytes: List<u8>) {
  line_end = bytes.find_last('\n') else {
    @unfinished.extend(bytes)
    return
  }

  // The line that crosses into these bytes is a piece by itself, so that they needn't be copied.
  rest = copy bytes[line_end + 1..]
  bytes.truncate(line_end + 1)
  first_end = bytes.find_or_end('\n') + 1
  @unfinished.extend(bytes[..first_end])
  @waiting.push(@unfinished.take())
  if first_end < bytes.size {
    bytes[..first_end].fill(' ')
    @waiting.push(bytes)
  }

  @unfinished = rest
  if @waiting.size >= 2 * min(1 + @parsed_count / 4, max_batch) { @parse_waiting() }
}

fn Parser.parse_waiting(edit self) {
  var texts = @waiting.take()
  if @parsed_count == 0 and texts[0].starts_with(byte_order_mark) { texts[0][..3].fill(' ') }

  dictionary = @dictionary
  var results = parallel.map(texts, text => parse(text, dictionary))
  for at, edit parsed in results {
    @lines += parsed.lines
    if parsed.problem is :not_utf8 { fail BadInput.not_utf8(@lines) }
    if parsed.problem is :bad_id { fail BadInput.bad_id(@lines) }
    if parsed.problem is :inner_return { fail BadInput.inner_return(@lines) }
    for tag in parsed.new_tags {
      parsed.piece.tags[tag.place] = @dictionary.add(texts[at], tag.start, tag.end)
    }

    parsed.piece.first = @ids.size
    @ids.extend(parsed.ids)
    if @ids.size > max_pictures { fail TooManyPictures {} }
    @pieces.push(replace(edit parsed.piece, Piece {}))
  }

  // Each group has a place for every tag, which is only worth it for many times that number.
  @parsed_count += texts.size
  held = @pieces.sum(piece => piece.tags.size)
  if held > max(@max_held, 16 * @dictionary.size()) { @make_lists() }
}

fn Parser.make_lists(edit self) {
  (pieces, tag_count) = (@pieces.take(), @dictionary.size())
  groups = pieces.chunks(max(pieces.size.ceil_div(group_count), 1)).list()
  @groups.append(parallel.map(groups, group => Lists.of(group, tag_count)))
}

simd fn parse(text: [u8], dictionary: Dictionary) -> Parsed {
  var (edges, line_ends, has_lone_return) = find_edges(text)
  invalid_at = text.find_invalid_utf8() else text.size

  // The edges of the tags are moved up over those of the IDs.
  var parsed = Parsed {}, kept = 0, at = 0
  for line_end in line_ends {
    parsed.lines += 1
    if invalid_at < line_end { return Parsed { lines: parsed.lines, problem: :not_utf8 } }
    if edges[at] >= line_end { continue }

    start = edges[at]
    id = text[start..edges[at + 1]].to_u64()
      else return Parsed { lines: parsed.lines, problem: :bad_id }

    at += 2
    while edges[at] < line_end {
      (edges[kept], edges[kept + 1]) = (edges[at], edges[at + 1])
      (kept, at) = (kept + 2, at + 2)
    }

    if has_lone_return and text[start..edges[at - 1]].has('\r') {
      return Parsed { lines: parsed.lines, problem: :inner_return }
    }

    parsed.ids.push(id)
    parsed.piece.ends.push(kept / 2)
  }

  (tags, missing) = dictionary.find_all(text, edges[..kept])
  parsed.piece.tags = tags
  parsed.new_tags =
    missing.map(place => NewTag { place, start: edges[2 * place], end: edges[2 * place + 1] })
  parsed
}

// Returns where each word starts and ends, and then the text's end. Also returns where lines end,
// and whether any carriage return is followed by something other than a line feed.
inline fn find_edges(text: [u8]) -> (List<Size>, List<Size>, Bool) {
  var edges = List<Size>.filled(text.size / 4 + 66, 0), count = 0, line_ends = List<Size>()
  var was_in_word = u64(0), was_return = u64(0), after_lone_returns = u64(0), block = [u8(' '); 64]
  for start in 0..=text.size by 64 {
    if start + 64 <= text.size {
      block.copy_from(text[start..start + 64])
    } else {
      block.fill(' ')
      block[..text.size - start].copy_from(text[start..])
    }

    in_word = ~masks.bitmask_x64(k => is_space(block[k]))
    var changes = in_word ^ ((in_word <<% 1) | was_in_word)
    was_in_word = in_word >> 63

    // Writing eight at a time, even past the last, makes the loop's end easier to predict.
    if edges.size < count + 66 { edges.grow_to(2 * edges.size, 0) }
    added = changes.count_ones()
    for first in 0..added by 8 {
      edit next = edges[count + first..count + first + 8]
      for k in 0..8 {
        next[k] = start + changes.trailing_zeros()
        changes &= changes -% 1
      }
    }

    count += added
    var newlines = masks.bitmask_x64(k => block[k] == '\n')
    returns = masks.bitmask_x64(k => block[k] == '\r')
    after_lone_returns |= ((returns <<% 1) | was_return) & ~newlines
    was_return = returns >> 63
    while newlines != 0 {
      line_ends.push(start + newlines.trailing_zeros())
      newlines &= newlines - 1
    }
  }

  edges[count] = text.size
  edges.truncate(count + 1)
  if text.last() != '\n' { line_ends.push(text.size) }
  (edges, line_ends, after_lone_returns != 0)
}

inline fn is_space(byte: u8) -> Bool {
  (byte == ' ') | ((byte -% '\t' <= '\r' - '\t') & (byte != 0x0b))
}

// Returns the new segment's file, and its IDs in ascending order.
pub fn Parser.finish(take self, line_feed: LineFeed) -> (Encoded, List<Id>) {
  claim if succeeds { ids_ascend(result.1) }

  is_last_blank = (@unfinished.strip_prefix(byte_order_mark) else @unfinished).all(is_space)
  @waiting.push(@unfinished.take())
  @parse_waiting()
  if line_feed is :required and not is_last_blank { fail BadInput.no_line_feed(@lines) }

  map = NumberMap.of(@ids.take())
  for at in 1..map.ids.size {
    if map.ids[at - 1] == map.ids[at] { fail BadInput.repeated(map.ids[at]) }
  }

  @make_lists()
  ((tags, numbers), groups) = (@dictionary.sorted(), @groups.take())
  start = Encoded.start(map.ids, tags)
  lists = start.header.encode_lists((place, edit list) => {
    for group in groups { group.append_to(numbers[place], edit list) }
  })

  (start.finish(lists, map.ranks), take map.ids)
}

// The numbers that have each tag, among some pieces. Tags that were met later have no start.
type Lists { starts: List<Size>, numbers: List<Number> }

fn Lists.of(pieces: [Piece], tag_count: Size) -> Lists {
  // Each tag's end moves up from its start as it's filled, and is then the next tag's start.
  var starts = List<Size>.filled(tag_count + 1, 0), total = 0
  edit ends = starts[1..]
  for piece in pieces {
    for tag in piece.tags { ends[tag] += 1 }
  }

  for edit end in ends { (end, total) = (total, total + end) }
  var numbers = List.filled(total, Number(0))
  for piece in pieces {
    var start = 0
    for at, end in piece.ends {
      number = Number(piece.first + at)
      for tag in piece.tags[start..end] {
        numbers[ends[tag]] = number
        ends[tag] += 1
      }

      start = end
    }
  }

  Lists { starts, numbers }
}

// A tag that's repeated on a line counts once.
fn Lists.append_to(self, tag: Size, edit list: List<Number>) {
  if tag + 1 >= @starts.size { return }
  var kept = list.size, previous = -1
  list.grow_by(@starts[tag + 1] - @starts[tag], 0)
  for number in @numbers[@starts[tag]..@starts[tag + 1]] {
    list[kept] = number
    kept += Int(number != previous)
    previous = number
  }

  list.truncate(kept)
}
