// icon-coverage THEME --apps URL --themes URL --out FOLDER
//
// Resolves the icons that applications request through a theme, and says which drawings would help
// most.
import cli
import client
import io
import settings
import system
import ./excerpts { EntryLimit }
import ./fetch { Server }
import ./names
import ./outline
import ./page
import ./pictures
import ./plans { Goal, IconLimit }
import ./preview { InTheWay, NotAPreview }
import ./report
import ./survey { CannotStart, NotListed }

// Every change to a file goes through `preview.save`, so its claims cover the whole program.
claim never uses files except [preview.save]

const program: Literal = "icon-coverage"  // A message would put a Str in quotes.

// Shows where an icon theme borrows icons, and which drawings would help most.
data Options {
  theme: names.Id,  // the theme's name on the theme server
  apps: cli.Setting,  // the server that lists the applications' icons
  themes: cli.Setting,  // the server that has the themes
  out: cli.File,  // where to save the preview: a new or empty folder, or an earlier preview
  timeout: Duration = 10s,  // how long to wait for each try at a file
  plan: IconLimit?,  // plan which icons to draw, if there's time for at most N
  first: List<Text>,  // an application for the plan to complete first
  top: EntryLimit?,  // show only each section's first N entries, but all loops and unread pictures
}
  where timeout > 0s, "--timeout has to be above zero",
    first.is_empty() or plan is not none, "--first needs --plan"

Options is cli.Cli {
  theme as "THEME",
  apps as "--apps URL",
  themes as "--themes URL",
  out as "--out FOLDER",
  plan as "--plan N",
  first as "--first APP",
  top as "--top N"
}

fn Options.goal(self) -> Goal? { Goal { max_icons: try @plan, first: @first } }

// Returns `--plan` or `--top` if it was given more than once. The other options may be repeated,
// and `cli.read` can't refuse repeats of just these two, so this looks at the raw arguments.
fn repeated_option() -> Str? {
  for option in ["--plan", "--top"] {
    if Env.args().count(arg => arg.cut('=').0 == option) > 1 { return option }
  }

  none
}

const exit_failed: u8 = 1
const exit_bad_command: u8 = 2
const exit_incomplete: u8 = 3

fn connect(url: Url?, timeout: Duration) -> Server? {
  Server(try url, timeout) catch _ { none }
}

fn run(options: Options, app_server: Server, theme_server: Server) -> u8 {
  found = survey.run(app_server, theme_server, options.theme, options.goal()) catch e {
    return match e {
      CannotStart { message } => complain(exit_failed, message)
      NotListed { apps } => {
        quoted = apps.map(app => "\"{app}\"").join(", ")
        complain(exit_bad_command, "--first: the list of applications doesn't have {quoted}")
      }
    }
  }

  shown = pictures.download(theme_server, found)
  sections = outline.of(found, shown, options.top)
  text = report.text(sections)
  html = page.render(sections, found, shown).text()
  preview.save(options.out.path(), shown.contents, html, text) catch e {
    return complain(exit_failed, match e {
      NotAPreview(_) => "{options.out} has files in it, and isn't an earlier preview"
      InTheWay(other) => "{other.path} isn't the picture that belongs there, so move or remove it"
      io.Error(cause) => "can't save the preview: {cause}"
    })
  }

  io.write_stdout(text) catch e { return complain(exit_failed, "can't print the report: {e}") }

  if found.problems.is_empty() and shown.problems.is_empty() { return 0 }
  complain(exit_incomplete, "the report is incomplete, since some files couldn't be read")
}

fn complain(exit_code: u8, message: Str) -> u8 {
  io.report(exit_code, "{program}: {system.unquoted_line(message)}")
}

fn main() -> u8 {
  options = cli.read<Options>(program) catch e { return cli.report(e) }
  if repeated_option() is some(option) {
    return cli.report(cli.invalid(program, "{option} was given twice"))
  }

  app_server = connect(settings.parse_url(options.apps.setting()), options.timeout)
    else return cli.report(cli.invalid(program, "--apps has to be an http or https URL"))
  theme_server = connect(settings.parse_url(options.themes.setting()), options.timeout)
    else return cli.report(cli.invalid(program, "--themes has to be an http or https URL"))

  // The report names each call that failed, so the client needn't log them too.
  with Http = client.new_pool(quiet: true) { run(options, app_server, theme_server) }
}
