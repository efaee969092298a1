// These tests run the real main on a simulated machine.
import json
import printf
import server/scenarios {
  CommandResult, check_all_or_nothing, check_concurrent, read_file, run_command, write_file,
}
import ./drafts { Draft }
import ./imports { Imported }
import ./note_parts
import ./samples { example, tagged }
import ./stories { Story }

const command = "stories.json --terms terms.csv --synonyms synonyms.csv --limit 2 --out out"

const two_stories = """
  [\{"id": "1", "title": "Fits", "author": "Ann", "rating": "mature", "tags": ["gore", "yay"],
    "summary": "Short.", "text": "Once\\nupon a time"},
   \{"id": "2", "title": "Too many", "author": "Bo", "rating": "mature",
    "tags": ["gore", "angst", "fluff"]}]
  """

fn with_tool(scene: fn()) {
  scenarios.run(main, autostart: false, () => {
    write_file("terms.csv", example.terms_csv)
    write_file("synonyms.csv", example.synonyms_csv)
    write_file("stories.json", two_stories)
    scene()
  })
}

fn refused(exit_code: u8, message: Str) -> CommandResult {
  CommandResult { exit_code, stderr: "story-tags: {message}\n" }
}

test "a story that fits is imported, and one that doesn't is held as it came" with scenarios {
  with_tool(() => {
    stdout = "held: \"Too many\" (id 2) by Bo\n1 exported, 1 held\n"
    expect run_command(command) == CommandResult { exit_code: 1, stdout }
    entries = `[{"id":"1","title":"Fits","author":"Ann","rating":"Mature",`
      + `"tags":[{"name":"Gore","kind":"warning"}],"summary":"Short.","text":"Once\nupon a time"}]`
    expect read_file("out/import.json") == json.pretty(entries) + "\n"
    expect stories.parse(read_file("out/held.json") else "") == stories.parse(two_stories)[1..]
    expect (read_file("out/notes/ann.txt") else "").contains(`"yay" matches no approved tag`)
    expect (read_file("out/notes/bo.txt") else "").contains(`"Too many" (id 2) is HELD`)
  })
}

test "the exit code is 0 if nothing is held" with scenarios {
  with_tool(() => {
    expect run_command(command.replace("2", "3"))
      == CommandResult { stdout: "2 exported, 0 held\n" }
    expect read_file("out/held.json") == "[]\n"
  })
}

test "a mistake in the input is named, and nothing is written" with scenarios {
  with_tool(() => {
    expect run_command(command.replace("2", "0")).exit_code == 2
    expect run_command(command.replace("stories", "lost"))
      == refused(2, "lost.json: no such file or folder")
    write_file("stories.json", `[{"id": "1", "title": "T"}]`)
    expect run_command(command) == refused(2, `stories.json: "[0].author": is needed`)
    write_file("synonyms.csv", "tag,term,fandom\nx,Y,\n")
    expect run_command(command) == refused(2, `synonyms.csv: line 2: "Y" isn't an approved term`)
    write_file("terms.csv", "term,kind,broader,level\nA,theme,B,\n")
    expect run_command(command) == refused(2, `terms.csv: line 2: "B" isn't an approved term`)
    expect read_file("out/import.json") is none
  })
}

test "a misspelled field or a circle of broader terms is refused" with scenarios {
  (file, contents) = each(
    ("stories.json", `[{"id": "1", "title": "T", "author": "Ann", "warning": ["Gore"]}]`),
    ("terms.csv", "term,kind,broader,level\nAngst,theme,Grief,\nGrief,theme,Angst,\n"),
  )

  with_tool(() => {
    write_file(file, contents)
    ended = run_command(command)
    expect ended.exit_code == 2 and ended.stderr.starts_with("story-tags: {file}: ")
    expect ended.stdout == "" and read_file("out/import.json") is none
  })
}

test "an empty synonyms file needs no header" with scenarios {
  with_tool(() => {
    write_file("synonyms.csv", "")
    write_file("stories.json", json.encode([tagged(["fluff"], "Mature", [])]))
    expect run_command(command.replace("2", "1"))
      == CommandResult { stdout: "1 exported, 0 held\n" }
  })
}

const with_answers = "{command} --answers answers.csv"

test "the answers give one import, and a held story is still saved as it came" with scenarios {
  with_tool(() => {
    write_file("answers.csv", "id,answer,tag,term\n2,drop,angst,\n")
    expect run_command(with_answers) == CommandResult { stdout: "2 exported, 0 held\n" }
    expect output_file("notes/bo.txt").contains(`"angst" was dropped (your answer)`)

    write_file("answers.csv", "id,answer,tag,term\n2,means,angst,Slow Burn\n")
    expect run_command(with_answers.replace("--out out", "--out again")).exit_code == 1
    expect stories.parse(read_file("again/held.json") else "") == stories.parse(two_stories)[1..]
  })
}

test "a mistaken answer is named by its file and line, and nothing is written" with scenarios {
  (row, message) = each(
    ("3,drop,yay,", `line 4: no story has the id "3"`),
    (" 1,drop,yay,", `line 4: no story has the id " 1"`),
    ("2,drop,yay,", `line 4: the story has no tag "yay"`),
    ("1,drop,yay", "a row has a different number of cells than the header, on line 4"),
  )

  with_tool(() => {
    write_file("answers.csv", "id,answer,tag,term\n1,drop,yay,\n\n{row}\n")
    expect run_command(with_answers) == refused(2, "answers.csv: {message}")
    expect read_file("out/import.json") is none
  })
}

test "a second answers file doesn't take the place of the first" with scenarios {
  with_tool(() => {
    write_file("ann.csv", "id,answer,tag,term\n1,add,,Torture\n")
    write_file("bo.csv", "id,answer,tag,term\n2,add,,Fluff\n")
    ended = run_command("{command} --answers ann.csv --answers bo.csv")
    expect ended.exit_code == 2 and ended.stderr.contains("--answers was given twice")
    expect ended.stdout == "" and read_file("out/import.json") is none
  })
}

test "a lone synonym isn't taken for a header, and a header alone is fine" with scenarios {
  with_tool(() => {
    write_file("synonyms.csv", "smut,Explicit,\n")
    expect run_command(command)
      == refused(2, "synonyms.csv: line 1: the header needs the columns tag, term and fandom")
    expect read_file("out/import.json") is none

    write_file("synonyms.csv", "tag,term,fandom\n")
    expect run_command(command.replace("2", "3"))
      == CommandResult { stdout: "2 exported, 0 held\n" }
  })
}

test "no option can be given twice" with scenarios {
  (option, value) = each(
    ("--terms", "terms.csv"),
    ("--synonyms", "synonyms.csv"),
    ("--answers", "answers.csv"),
    ("--limit", "3"),
    ("--out", "other"),
  )

  with_tool(() => {
    write_file("answers.csv", "id,answer,tag,term\n")
    for again in ["{option} {value}", "{option}={value}"] {
      ended = run_command("{again} {with_answers}")
      expect ended.exit_code == 2 and ended.stderr.contains("{option} was given twice")
      expect read_file("out/import.json") is none and read_file("other/import.json") is none
    }
  })
}

// Each CSV file, with a row that gives Ann's story a warning.
table Input | file: Str      | header: Str               | row: Str {
  terms     | "terms.csv"    | "term,kind,broader,level" | "Gore,warning,,"
  synonyms  | "synonyms.csv" | "tag,term,fandom"         | "yay,Torture,"
  answers   | "answers.csv"  | "id,answer,tag,term"      | "1,add,,Torture"
}

type Line = header | row | blank | empty_cells

type Lines = List<Line> where it.size <= 3

test "a file's row is used, or else the file is refused" (input: Input, lines: Lines)
    with scenarios {
  texts = lines.map(line => match line {
    :header => "{input.header}\n"
    :row => "{input.row}\n"
    :blank => "\n"
    :empty_cells => "{",".repeat(input.header.count(","))}\n"
  })

  with_tool(() => {
    write_file("synonyms.csv", "")
    write_file("answers.csv", "")
    write_file(input.file, texts.join(""))
    ended = run_command(with_answers)
    if ended.exit_code == 2 {
      expect ended.stderr.contains(input.file) and read_file("out/import.json") is none
      expect lines != [:header] and lines != [:header, :row]
    } else if lines.has(:row) {
      expect output_file("notes/ann.txt").contains(if input is :terms { "Gore" } else { "Torture" })
    }
  })
}

test "a folder that has files in it is left alone" with scenarios {
  with_tool(() => {
    write_file("out/import.json", "mine")
    expect run_command(command) == refused(3, "couldn't create out: it already exists")
    expect read_file("out/import.json") == "mine"
  })
}

test "whatever fails, the output is whole or isn't there" with scenarios {
  with_tool(() => check_all_or_nothing(command.replace("2", "3")))
}

test "two runs at once don't mix their output" with scenarios {
  with_tool(() => check_concurrent(command, command.replace("2", "3"), busy: ["couldn't create"]))
}

type Drafts = List<Draft> where it.size <= 6
type SmallLimit = Int where 1 <= it <= 9

fn output_file(name: Str) -> Text { read_file("out/{name}") else panic("the file was written") }

// Expects a note for each person, which tells of just their stories, as import.json has them.
fn check_notes(all_drafts: [Draft], entries: [Imported], limit: Int) {
  var ids_by_person = Map<Int, List<Int>>(), stem_uses = Map<Text, Int>()
  for id, draft in all_drafts {
    ids_by_person.get_or_insert(draft.author.person, []).push(id)
  }

  for _, ids in ids_by_person {
    author = all_drafts[ids[0]].author
    stem_uses.increment(author.stem)
    suffix = if stem_uses[author.stem] == 1 { "" } else { "_{stem_uses[author.stem]}" }
    note = output_file("notes/{author.stem}{suffix}.txt")
    expect note.starts_with("Dear {author.name_written.trim()},\n")
    expect note.contains("at most {limit} on a story")

    parts = note_parts.parse(note)
    expect parts.size == ids.size
    for at, id in ids {
      if entries.first_where(entry => entry.id == "{id}") is some(entry) {
        parts[at].check_exported(all_drafts[id], id, entry)
      } else {
        parts[at].check_held(all_drafts[id], id, limit)
      }
    }
  }
}

test "several stories go through to the files" (all_drafts: Drafts, limit: SmallLimit)
    with scenarios {
  var all_stories = List<Story>(), held = List<Story>(), exported = List<Int>(), stdout = ""
  for id, draft in all_drafts {
    story = draft.story(id)
    all_stories.push(story)
    if draft.is_held(limit) {
      held.push(story)
      stdout += "held: \"{printf.replace_control_chars(story.title)}\" (id {id}) by {story.author}\n"
    } else {
      exported.push(id)
    }
  }

  stdout += "{exported.size} exported, {held.size} held\n"
  with_tool(() => {
    write_file("stories.json", json.encode(all_stories))
    expect run_command(command.replace("2", "{limit}"))
      == CommandResult { exit_code: if held.is_empty() { 0 } else { 1 }, stdout }
    expect stories.parse(output_file("held.json")) == held

    entries = json.decode_strict<List<Imported>>(output_file("import.json"))
    expect entries.map(entry => entry.id) == exported.map(id => "{id}")
    for at, entry in entries { entry.check(all_drafts[exported[at]], limit) }
    check_notes(all_drafts, entries, limit)
  })
}
