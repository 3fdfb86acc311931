// bookmark-merger EXPORT... --out FILE
import cli
import glue
import io
import system
import ./bookmarks { Entry, Tree }
import ./collection { Collection }
import ./plan { make_plan }
import ./reader
import ./report
import ./tokens { Tokenizer }
import ./writer

// Merges bookmark exports into one file, and prints a report of the duplicates. A renamed or moved
// folder keeps the name and place that it has in the first export, so name the newest first.
// For example: bookmark-merger today.html old.html --keep-first --out merged.html
data Options {
  exports: Exports,
  out: cli.File,     // save the merged bookmarks here
  replace: Bool,     // overwrite that file if it exists
  keep_first: Bool,  // keep the first export's layout, and only add to it
  sort: Bool,        // sort every folder but the toolbar by title, subfolders first
}

type Exports = List<cli.File> where it.size > 0

Options is cli.Cli { exports as "EXPORT", out as "-o --out FILE" }

type Failure { message: Text }

fn standard_output() -> Path { "/dev/stdout" }

// Nothing is saved but HTML that has been read back and found to be the planned tree, and the plan
// is for the exports and the options that the command line names.
claim before save(html, options) {
  (any cli.read<Options>(_, _, _, _, _) returned given { identical(given, options) })
    and any read_exports(named) returned found {
      identical(named, options.exports) and any make_plan(planned, keep_first, sort) returned plan {
        identical(planned, found)
          and keep_first == options.keep_first
          and sort == options.sort
          and last reads_back(checked, entries) returned true
          and checked == html
          and identical(entries, plan.entries)
      }
    }
}

// Each export has been found to be another file than the output.
claim before save(_, options) {
  every file in options.exports {
    any io.is_same_file(export, out) returned is_same {
      export == file.path() and out == options.out.path() and not is_same
    }
  }
}

// Nothing is saved or printed until standard output has been found to be none of the named files.
claim before save(_, options) {
  every file in options.exports + [options.out] {
    any io.is_same_file(named, stream) returned is_same {
      named == file.path() and stream == standard_output() and not is_same
    }
  }
}

claim before io.write_stdout(_) { save returned _ }

claim never uses files except [files.read, save]

fn read_exports(exports: [cli.File]) -> Collection {
  // The collection has every link of every export.
  claim if succeeds {
    every file in exports {
      any read_export(named) returned tree {
        identical(named, file)
          and every link in bookmarks.links_in(tree.entries) { result.has_link(link) }
      }
    }
  }

  // It has no others.
  claim if succeeds {
    every each in result.links {
      any read_export(named) returned tree {
        (any file in exports { identical(named, file) })
          and any link in bookmarks.links_in(tree.entries) { identical(link, each.link) }
      }
    }
  }

  // It names each export that may be cut off.
  claim if succeeds {
    every file in exports {
      any read_export(named) returned tree {
        identical(named, file) and (not tree.may_be_cut_off or result.cut_off_names.has("{file}"))
      }
    }
  }

  var found = Collection()
  for file in exports { found.add("{file}", read_export(file)) }
  found
}

fn read_export(file: cli.File) -> Tree {
  // The tree is read from the whole of this file.
  claim if succeeds {
    any io.read(path, _) returned contents {
      path == file.path()
        and any Tokenizer.decode(bytes) returned text {
          bytes == contents and any reader.read_tree(source) returned tree {
            source == text and identical(tree, result)
          }
        }
    }
  }

  contents = io.read(file.path())
  reader.read_tree(Tokenizer.decode(contents)) catch e {
    problem: Text = match e {
      reader.NotAnExport(_) => "this isn't an HTML bookmark export"
      reader.MissedLinks(_) => "some of its links couldn't be read"
      tokens.UnknownEncoding(_) => "this isn't UTF-8, or in an encoding that it declares"
      tokens.BrokenTag(tag) => "line {tag.line}: a tag is cut off, is garbled or has a stray quote"
      tokens.HiddenTag(comment) => "line {comment.line}: a comment hides some of the bookmarks"
      glue.LibraryError(error) => "html.parser can't read it: {error.message}"
    }

    fail Failure { message: "{file}: {problem}" }
  }
}

// Prints a line on standard error, unless that would change an export.
fn tell(message: LogLine, exports: [cli.File]) {
  if not exports.any(file => is_standard_error(file)) { Log.line("bookmark-merger: {message}") }
}

// A file that can't be looked at mustn't silence the message that says so.
fn is_standard_error(file: cli.File) -> Bool {
  io.is_same_file(file.path(), "/dev/stderr") catch _ { false }
}

fn reads_back(html: Str, entries: [Entry]) -> Bool {
  claim if result {
    any reader.read_tree(source) returned tree { source == html and tree.entries == entries }
  }

  read_back = reader.read_tree(html) catch _ { return false }
  read_back.entries == entries
}

fn save(html: Str, options: Options) {
  // It writes this HTML to the output and does nothing else, and only overwrites on request.
  claim never uses files except [io.save, io.save_new]
  claim before io.save(path, bytes, _) {
    options.replace and path == options.out.path() and bytes == html
  }

  claim before io.save_new(path, bytes, _) { path == options.out.path() and bytes == html }
  claim if succeeds { io.save returned _ or io.save_new returned _ }

  if options.replace { return io.save(options.out.path(), html) }

  // With `--out *.html`, the shell would make the first export the output.
  io.save_new(options.out.path(), html) catch io.Error { reason: :exists, .. } {
    fail Failure { message: "{options.out} already exists; add --replace to overwrite it" }
  }
}

fn run(options: Options) {
  // A run that succeeds has saved its one plan, and has printed the report on that plan.
  claim make_plan.calls.size <= 1
  claim if succeeds {
    save returned _ and any make_plan(found, _, _) returned plan {
      any report.describe(described_exports, described_plan) returned text {
        identical(described_exports, found)
          and identical(described_plan, plan)
          and io.printed() == text.bytes
      }
    }
  }

  for file in options.exports {
    if io.is_same_file(file.path(), options.out.path()) {
      fail Failure { message: "{file} is an export, so it can't be the output" }
    }
  }

  for file in options.exports + [options.out] {
    if io.is_same_file(file.path(), standard_output()) {
      fail Failure { message: "{file} is also standard output; send the report somewhere else" }
    }
  }

  found = read_exports(options.exports)
  for name in found.cut_off_names {
    tell("{system.unquoted_line(name)} may be cut off, so links may be missing", options.exports)
  }

  plan = make_plan(found, options.keep_first, options.sort)
  html = writer.write_tree(plan.entries)
  if not reads_back(html, plan.entries) {
    panic("the merged bookmarks don't read back as planned, so they weren't saved")
  }

  save(html, options)
  io.write_stdout(report.describe(found, plan)) catch e {
    fail Failure { message: "{options.out} was saved, but the report is incomplete: {e}" }
  }
}

fn main() -> u8 {
  // A valid command line only exits with 0 after a run that succeeded.
  claim if run failed _ { result == 1 }
  claim if result == 0 { run returned _ or cli.read<Options> failed _ }

  options = cli.read<Options>("bookmark-merger") catch e { return cli.report(e) }
  run(options) catch e {
    message: Text = match e {
      Failure(failure) => failure.message
      io.Error(error) => "{error.unquoted()}"
    }

    tell(system.unquoted_line(message), options.exports)
    return 1
  }

  0
}
