// Runs a log through the real main, on a simulated machine.
import server/scenarios { run_command }
import ../main

pub fn filtered(log: Str, table_text: Str = "", options: Str = "") -> Text {
  var output = ""
  scenarios.run(main.main, autostart: false, files: [("table", table_text)], () => {
    ran = run_command("-d table {options}", input: log)
    expect ran.exit_code == 0 and ran.stderr == ""
    output = ran.stdout
  })

  output
}
