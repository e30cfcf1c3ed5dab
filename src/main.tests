// Starting the server, and the ADMIN_TOKENs that it starts with. These and the scenes in scenes/,
// which has a file for each other subject, run the real server on a simulated network, disk and
// clock.
import unicode
import server/scenarios { anonymous, count_files_containing, main_host, start_command }
import ./scenes/helpers { admin_token }

with scenarios

fn signs_in_as_admin(token: Str) -> Bool {
  anonymous()
      .with_header("authorization", "Bearer {token}")
      .post("/users/nobody/token", "")
      .status()
    == 404
}

// Runs the server with this ADMIN_TOKEN, and expects it to stop before it touches any data.
fn expect_refused(token: Str) {
  scenarios.run(main, autostart: false, settings: ["ADMIN_TOKEN={token}", "PORT=8090"], () => {
    server = start_command("DATA=new")
    expect server.wait_for_exit(10s) == 2
    expect server.stdout() == "" and server.stderr().contains("ADMIN_TOKEN")
    expect not server.stderr().contains("6789")
    expect main_host().edit_disk(disk => disk.files.is_empty() and not disk.is_folder("new"))
  })
}

fn expect_accepted(token: Str) {
  scenarios.run(main, settings: ["ADMIN_TOKEN={token}"], () => {
    expect signs_in_as_admin(token) and not signs_in_as_admin("{token}x")
    expect count_files_containing(token) == 0
  })
}

test "the server doesn't start with an ADMIN_TOKEN that can't be sent, or is short" {
  expect_refused(
    each("0123456789abcdef\n", "0123456789abcdef ", " 0123456789abcdef", "0123456789abcde")
  )
}

test "an ADMIN_TOKEN may have spaces inside it, or letters that aren't ASCII" {
  expect_accepted(each("0123456789abcdef", "a passphrase with spaces in it", "éééééééééééééééé"))
}

// This tries every character of one byte, and the first of those with two.
test "whatever ADMIN_TOKEN has in it, the server stops or the administrator can sign in" {
  set_time_limit(5m)
  odd = Char(u8(each(1..=0xa1)))
  token = each("{odd}0123456789abcdef", "0123456789{odd}abcdef", "0123456789abcdef{odd}")
  is_control = unicode.category(odd) is :control
  if is_control or token.starts_with(" ") or token.ends_with(" ") {
    expect_refused(token)
  } else {
    expect_accepted(token)
  }
}

test "an ADMIN_TOKEN in hex or base64 signs in as it's written, or decoded" {
  written = each("hex:30313233343536373839616263646566", "base64:MDEyMzQ1Njc4OWFiY2RlZg==")
  scenarios.run(main, settings: ["ADMIN_TOKEN={written}"], () => {
    expect signs_in_as_admin(written) and signs_in_as_admin("0123456789abcdef")
  })
}

test "a key file for ADMIN_TOKEN comes before the variable, and may end in a newline" {
  (folder, setting) = each(("/run/secrets", "STET_KEYS="), ("keys", "STET_KEYS=keys"))
  files: List<(Str, [u8])> = [("{folder}/ADMIN_TOKEN", "0123456789abcdef\n")]
  scenarios.run(main, settings: ["ADMIN_TOKEN={admin_token}", setting], files: files, () => {
    expect signs_in_as_admin("0123456789abcdef") and not signs_in_as_admin(admin_token)
  })
}

test "an ADMIN_TOKEN that's empty, too long, badly encoded or not UTF-8 is refused" {
  expect_refused(
    each(
      "",
      "6789".repeat(512) + "x",
      "hex:0123456789abcdef",
      "hex:0123456789abcdef0123456789abcdeg",
      system.decode_file_name(concat(["0123456789abcdef", [u8(0xff)]])),
    )
  )
}
