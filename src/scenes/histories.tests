// Any run of commands, against a plain list of pictures.

import server/scenarios
import ./helpers { id_lines, output_of, with_empty_index }

type Step =
  | add(count: u8)
  | add_again
  | add_or_replace(u16, count: u8, new: u8)
  | retag(u16, count: u8)
  | delete(u16, count: u8)
  | hide(u16)
  | unhide(u16)
  | merge
  | merge_newest

data Picture { id: Int, tags: List<Text>, is_hidden: Bool = false }

// The IDs are out of order. The themes have enough tags to make renumbering pay.
fn nth_picture(n: Int) -> Picture {
  tags = List.filled_by(30, tag => "theme{n % 3}_{tag}") + ["style{n % 2}", "subject{n % 7}"]
  Picture { id: n * 7919 % 100_003, tags }
}

fn expect_search(pictures: [Picture], wanted: [Text], unwanted: Str) {
  visible = pictures.filter(picture => not picture.is_hidden and not picture.tags.has(unwanted))
  ids = visible
    .filter(picture => wanted.all(tag => picture.tags.has(tag)))
    .map(picture => picture.id)
  expect output_of("search {wanted.join(" ")} --without {unwanted}") == id_lines(ids)
}

fn lines_of(pictures: [Picture]) -> Text {
  pictures.map(picture => "{picture.id} {picture.tags.join(" ")}\n").join("")
}

test "any commands agree with a plain list of pictures" (steps: List<Step>) with scenarios {
  set_time_limit(120s)
  with_empty_index(() => {
    var pictures = List<Picture>(), deleted = List<Picture>(), made = 0
    for step in [Step.add(90)] + steps.first_items(8).list() + [Step.merge] {
      match step {
        :add(count) => {
          added = List.filled_by(count % 100, at => nth_picture(made + at))
          _ = output_of("add", lines_of(added))
          made += added.size
          pictures.append(added)
        }
        :add_again => {
          added =
            deleted.take().map(gone => Picture { id: gone.id, tags: nth_picture(gone.id).tags })
          _ = output_of("add", lines_of(added))
          pictures.append(added)
        }
        :add_or_replace(choice, count, new) => {
          // The lines are some new pictures, some that are there, and half of the deleted ones.
          start = choice % (pictures.size + 1)
          ids = List.filled_by(new % 20, at => nth_picture(made + at).id)
            + pictures[start..].first_items(count).map(picture => picture.id)
            + deleted.split_off(deleted.size / 2).map(gone => gone.id)
          lines =
            List.filled_by(ids.size, at => Picture { ..nth_picture(choice + at), id: ids[at] })
          made += new % 20
          var added = 0
          for line in lines {
            if pictures.find_where(picture => picture.id == line.id) is some(at) {
              pictures[at].tags = line.tags
            } else {
              pictures.push(line)
              added += 1
            }
          }

          expect output_of("add --replace", lines_of(lines))
            == "added {added.with_noun("picture", "pictures")}, replaced {lines.size - added}\n"
        }
        :retag(choice, count) => {
          start = choice % (pictures.size + 1)
          edit chosen = pictures[start..min(start + count, pictures.size)]
          for at, edit picture in chosen { picture.tags = nth_picture(choice + at).tags }
          _ = output_of("retag", lines_of(chosen))
        }
        :delete(choice, count) if not pictures.is_empty() => {
          start = choice % pictures.size
          chosen = copy pictures[start..].first_items(1 + count)
          _ = output_of("delete {chosen.map(picture => "{picture.id}").join(" ")}")
          pictures.remove_range(start, start + chosen.size)
          deleted.append(chosen)
        }
        :hide(choice) | :unhide(choice) if not pictures.is_empty() => {
          edit picture = pictures[choice % pictures.size]
          picture.is_hidden = step is :hide(_)
          _ = output_of("{if picture.is_hidden { "hide" } else { "unhide" }} {picture.id}")
        }
        :delete(_, _) | :hide(_) | :unhide(_) => {}
        :merge => _ = output_of("merge")
        :merge_newest => _ = output_of("merge --newest 2")
      }

      expect_search(pictures, [], "nothing")
      expect_search(pictures, ["theme1_0", "style0"], "subject3")
    }

    // The last merge has left just these pictures, and their tags.
    (hidden, tags) = (
      pictures.count(picture => picture.is_hidden),
      Set.of(pictures.flat_map(picture => picture.tags)),
    )
    stats = output_of("stats")
    expect stats.lines().size == min(pictures.size, 1) and not stats.contains("outdated")
    expect pictures.is_empty()
      or stats.contains("pictures {pictures.size}, hidden {hidden}, tags {tags.size},")
  })
}
