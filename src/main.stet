// The command: reads the input files, converts each story and saves the output folder.
import cli
import file_trees
import io
import printf
import system
import ./answers { Answers }
import ./conversion { Limit }
import ./output
import ./stories
import ./vocabulary { Vocabulary }

// Maps the tags of the stories in a JSON file onto an archive's approved terms.
data Options {
  stories: cli.File,
  terms: cli.File,     // CSV of the approved terms and their broader terms
  synonyms: cli.File,  // CSV of other names for the terms
  answers: cli.File?,  // CSV of the authors' answers to their notes
  limit: Limit,        // the most tags that a story may have
  out: cli.File,       // the folder to create
}

Options is cli.Cli {
  stories as "STORIES", limit as "--limit N", out as "--out FOLDER"
}

// Each holds the message for the user.
type Failure = bad_input(Text) | not_saved(Text)

// Reads an input file, and names it in any failure.
fn load<T: Owned, E: Shown>(file: cli.File, parse: fn(Str) -> T fails E) -> T {
  text = io.read_text(file.path()) catch e { fail Failure.bad_input(e.unquoted()) }
  parse(text) catch e { fail Failure.bad_input("{file}: {e}") }
}

// The folder appears whole or not at all, and never takes the place of one that has files in it.
fn save(folder: cli.File, files: [output.File]) {
  options = system.TreeOptions {
    max_total_bytes: Size.largest(),
    max_entries: Size.largest(),
    mode: 0o666,
    allow_empty_target: true,
  }

  file_trees.save_tree_with(folder.path(), options, tree => {
    for file in files { tree.add_file(file.name, fill: add => add(file.contents)) }
  }) catch e {
    fail Failure.not_saved("couldn't create {folder}: {e}")
  }
}

// Returns the number of stories that were held.
fn run(options: Options) -> Int {
  // What's saved lists each story that was read, as it was converted under the user's limit.
  claim before save(_, files) {
    any stories.parse(_) returned parsed {
      any conversion.convert_all(_, given, limit, _) returned conversions {
        given == parsed and limit == options.limit and output.lists_stories(files, conversions)
      }
    }
  }

  claim if succeeds { save returned _ }

  var vocabulary = load(options.terms, text => Vocabulary.from_terms(text))
  load(options.synonyms, text => vocabulary.add_synonyms(text))
  all_stories = load(options.stories, text => stories.parse(text))
  answers_by_id = if options.answers is some(file) {
    load(file, text => answers.parse(text, vocabulary, all_stories))
  } else {
    Map<Text, Answers>()
  }

  conversions = conversion.convert_all(
    vocabulary, all_stories, options.limit, answers_by_id,
  ) catch mistake {
    file = options.answers else panic("only an answer can be a mistake")
    fail Failure.bad_input("{file}: {mistake}")
  }

  save(options.out, output.files(conversions, options.limit))

  var held = 0
  for converted in conversions {
    if converted.outcome is :exported(_) { continue }
    story = converted.story
    line = "held: \"{story.title}\" (id {story.id}) by {story.author}"
    Console.print(printf.replace_control_chars(line))
    held += 1
  }

  Console.print("{conversions.size - held} exported, {held} held")
  held
}

fn report(exit_code: u8, message: Str) -> u8 {
  io.report(exit_code, "story-tags: {system.unquoted_line(message)}")
}

fn main() -> u8 {
  options = cli.read<Options>("story-tags", reject_repeats: true) catch e { return cli.report(e) }
  held = run(options) catch failure {
    return match failure {
      :bad_input(message) => report(2, message)
      :not_saved(message) => report(3, message)
    }
  }

  if held > 0 { 1 } else { 0 }
}
