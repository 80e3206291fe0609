// The tests in examples/ compile, and do what README.md says of them.
import server/scenarios { run_command, write_file }
import ../main { with_machine }

const readme: [u8] = embed "../../README.md"
const flash_example: [u8] = embed "../../examples/flash.vt"

fn is_quoted_in_readme(text: [u8]) -> Bool { readme.contains(concat(["```\n", text, "```\n"])) }

test "README.md has flash.vt, its list and its refusal just as they are" with scenarios {
  with_machine(() => {
    write_file("examples/flash.vt", flash_example)
    listed = run_command("examples/flash.vt --refresh 60 --memory 2MB")
    refusal = run_command("examples/flash.vt --refresh 30 --memory 2MB")
    expect is_quoted_in_readme(flash_example)
    expect listed.exit_code == 0 and is_quoted_in_readme(listed.stdout)
    expect refusal.exit_code == 1 and is_quoted_in_readme(refusal.stderr)
  })
}

const motion_example: [u8] = embed "../../examples/motion.vt"

test "motion.vt compiles for the usual screens, and not at 40 Hz" with scenarios {
  with_machine(() => {
    write_file("motion.vt", motion_example)
    refresh = each("50", "59.94", "60", "75", "120", "144")
    expect run_command("motion.vt --refresh {refresh} --memory 64MB").exit_code == 0
    expect run_command("motion.vt --refresh 40 --memory 64MB").exit_code == 1
  })
}

const fixation_example: [u8] = embed "../../examples/fixation.vt"

test "fixation.vt needs 60 MB, and 232 MB with a long show for its hold" with scenarios {
  with_machine(() => {
    write_file("held.vt", fixation_example)
    expect run_command("held.vt --refresh {each("59.94", "60")} --memory 60MB").exit_code == 0
    long_show = "together \{ show fix for 120000ms"
    write_file("shown.vt", fixation_example.replace("hold fix \{", long_show))
    expect run_command("shown.vt --refresh 60 --memory 60MB").stderr.contains("232,320,000 bytes")
  })
}

const masking_example: [u8] = embed "../../examples/masking.vt"

test "masking.vt compiles for the usual screens, with either rounding" with scenarios {
  with_machine(() => {
    write_file("masking.vt", concat([each("", "rounding steady "), masking_example]))
    refresh = each("50", "59.94", "60", "75", "120", "144")
    expect run_command("masking.vt --refresh {refresh} --memory 4MB").exit_code == 0
  })
}
