// The command line.
import io
import server/scenarios { main_host, run_command }
import ./machine { on_a_machine, save_folder, start }

fn has_save_folder() -> Bool {
  main_host().run_function(() => io.exists(save_folder) catch e { panic("{e}") })
}

test "--help and an unknown option are answered without making the game's folder" with scenarios {
  on_a_machine(() => {
    help = run_command("--help")
    expect help.exit_code == 0 and help.stdout.contains("usage: lastrock")

    nonsense = run_command("--nonsense")
    expect nonsense.exit_code == 2 and nonsense.stderr.contains("unknown option --nonsense")
    expect not has_save_folder()

    _ = start()
    expect has_save_folder()
  })
}
