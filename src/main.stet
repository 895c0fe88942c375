// birdlist [--checklists] [--names FILE] [MBOX...]
//
// Reads the club's inbox, prints the year lists, and reports the mail that couldn't be used.
import cli
import io
import system
import extra/mbox
import ./club_list { ClubList }
import ./inbox { Inbox }
import ./mail { Origin }
import ./merge
import ./report
import ./year_lists

// Merges emailed bird checklists into county year lists.
data Options {
  files: List<cli.File>,  // the club's inbox, or standard input if there's none
  checklists: Bool,       // print each checklist as it now stands, and not the year lists
  names: cli.File?,       // the club's list of the counties and birds that count
}

Options is cli.Cli { files as "MBOX", names as "--names FILE" }

// The ways that a run can fail. Each one holds the message for the user.
type Failure = read_failed(Text) | write_failed(Text)

fn read_club_list(file: cli.File) -> ClubList {
  club_list.parse(io.read_text(file.path())) catch e {
    fail Failure.read_failed(match e {
      io.Error(error) => error.unquoted()
      club_list.Fault(fault) => "{file.text()}: {fault.message()}"
    })
  }
}

fn read_mbox(edit received: Inbox, file: cli.File?, club: ClubList?) {
  name = file?.text() else "standard input"
  {
    var input = io.reader_or_stdin(file?.path()), reader = mbox.Reader.new(), number = 0
    reader.max_message_bytes = system.no_limit
    var bytes_read = 0, is_mid_line = false
    while reader.next(() => {
      chunk = try input.next()
      bytes_read += chunk.size
      if chunk.last() is some(byte) { is_mid_line = byte != '\n' }
      chunk
    }) is some(stored) {
      if stored.is_folder_data() { continue }
      number += 1

      // Every line of an mbox ends with a line break, even the last.
      is_cut_short = is_mid_line and reader.offset() == bytes_read
      var message = mail.read(stored.bytes, Origin { file: name, number }, is_cut_short)
      if club is some(known) { known.make_official(edit message.content) }
      received.add(message)
    }
  } catch e {
    fail Failure.read_failed(match e {
      io.Error(error) => error.unquoted()
      mbox.FormatError(_) => "{name}: not an mbox file"
      mbox.TooLargeError(error) => "{name}: {error}"
    })
  }
}

// Returns whether there was nothing to report.
fn run(options: Options) -> Bool {
  club = options.names.map(file => read_club_list(file))
  var received = Inbox()
  if options.files.is_empty() { read_mbox(edit received, none, club) }
  for file in options.files { read_mbox(edit received, file, club) }

  (book, mail_notices) = merge.of(received)
  var notices = mail_notices
  if club is some(known) {
    for list in book.checklists() { notices.append(report.unknown_notices(list, known)) }
  }

  output = if options.checklists {
    report.checklists(book.checklists())
  } else {
    report.year_lists(year_lists.first_seen(book.checklists(), club))
  }

  io.with_stdout(print => print(output)) catch e {
    fail Failure.write_failed("the output is incomplete: {e.text()}")
  }

  for notice in notices { io.print_error("birdlist: {notice}") }
  notices.is_empty()
}

// Prints the message on standard error, with any control characters escaped, and returns the code.
fn report_error(exit_code: u8, message: Str) -> u8 {
  io.report(exit_code, "birdlist: {system.unquoted_line(message)}")
}

fn main() -> u8 {
  options = cli.read<Options>("birdlist") catch e { return cli.report(e) }
  is_clean = run(options) catch failure {
    return match failure {
      :read_failed(message) => report_error(2, message)
      :write_failed(message) => report_error(3, message)
    }
  }

  if is_clean { 0 } else { 1 }
}
