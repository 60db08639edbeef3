// Tests of what the `costs` command prints.
import server/scenarios { CommandResult, run_command, write_file }
import ./main { with_tool }

fn check_costs(arguments: Str, exit_code: u8, lines: Str) {
  expect run_command("costs {arguments}") == CommandResult { exit_code, stdout: "{lines}\n" }
}

test "costs lists what each item saves, and what's left with all of them cut" with scenarios {
  with_tool(() => {
    write_file(
      "t.kick",
      """
        // Rovers, for the spring league.
        // Thanks to Quentin for the zigzag.
        team "Rovers";

        const RANGE = 20; // in metres
        const OLD_RANGE = 35.75;

        fn zigzag(width) \{
            move_to(vec(width * 7, 13), 0.9);
        }

        player striker \{
            on tick() \{
                if distance(me.position, their_goal.center) < RANGE \{ shoot(their_goal.center, 1.0); }
            }
        }

        """,
    )
    check_costs("t.kick", 0, """
      t.kick:1-2: saves 23: // Rovers, for the spring league. // Tha
      t.kick:8-10: saves 11: unused fn zigzag
      t.kick:12-16: saves 10: player striker
      t.kick:6-6: saves 7: unused const OLD_RANGE
      t.kick:13-15: saves 7: on tick in striker
      t.kick:5-5: saves 5: // in metres
      t.kick:3-3: saves 2: team
      t.kick:5-5: saves -1: const RANGE
      Now: 77 bytes.
      With all that is listed cut (8 of 8): 10 bytes.
      """)
    check_costs("t.kick --only unused --limit 58", 3, """
      t.kick:8-10: saves 11: unused fn zigzag
      t.kick:6-6: saves 7: unused const OLD_RANGE
      Now: 77 bytes, 19 over the limit.
      With all that is listed cut (2 of 2): 58 bytes, 0 to spare.
      """)
  })
}

test "costs lists the items that the coder spends most on, 20 unless it's told" with scenarios {
  set_time_limit(120s)
  with_tool(() => {
    write_file(
      "n.kick",
      """
        // a
        let a = 1;
        // Quixotic jumps vex my bold wizard: 7f3a91c4, 58e0d2b6.
        let b = 2; // b

        """,
    )
    check_costs("n.kick --only comments --top 1 --limit 1000", 0, """
      n.kick:3-3: saves 42: // Quixotic jumps vex my bold wizard: 7f
      Now: 62 bytes, 938 to spare.
      With all that is listed cut (1 of 3): 20 bytes, 980 to spare.
      """)
    check_costs("n.kick --top 0", 0, "Now: 62 bytes.")

    write_file("many.kick", "/**/".repeat(21))
    expect run_command("costs many.kick").stdout.contains("(20 of 21)")
  })
}

test "with nothing to list, costs gives just the size" with scenarios {
  with_tool(() => {
    write_file("e.kick", "on tick() \{ }\n")
    check_costs("e.kick --only comments --limit 64", 0, "Now: 11 bytes, 53 to spare.")
    check_costs("e.kick --only unused --limit 11", 0, "Now: 11 bytes, 0 to spare.")
    check_costs("e.kick --only unused --limit 10", 3, "Now: 11 bytes, 1 over the limit.")
  })
}

test "costs finds comments wherever they are, and shows them on one line" with scenarios {
  with_tool(() => {
    write_file("c.kick", concat([
      "\u{feff}// one\r\n  // two\r\n\r\nlet/* glue */a = 1; // trailing\r\n// alone\r\n",
      "/* Über\tdie Flügel\u{1b} spielen,\r\n   und dann früh flanken. */\r\nlet b = a;",
    ]))
    check_costs("c.kick --only comments --limit 20", 3, """
      c.kick:6-7: saves 44: /* Über die Flügel? spielen, und dann fr
      c.kick:1-2: saves 8: // one // two
      c.kick:4-4: saves 7: /* glue */
      c.kick:4-4: saves 6: // trailing
      c.kick:5-5: saves 4: // alone
      Now: 82 bytes, 62 over the limit.
      With all that is listed cut (5 of 5): 17 bytes, 3 to spare.
      """)
  })
}

test "costs goes by the scopes to say what's unused" with scenarios {
  with_tool(() => {
    write_file(
      "s.kick",
      """
        const hidden = 1;
        let count = 0;
        const position = 2;
        fn spin(n) \{ spin(n - 1); }
        fn tick() \{ }
        on tick(hidden) \{ count = hidden + me.position; later(); }
        fn later() \{ }
        let twice = 3;
        let twice = twice + 1;
        player keeper \{
            const reach = 4;
            player inner \{ let spare = 5; }
        }
        player back \{
            const reach = 6;
            on goal() \{ say(reach); }
        }

        """,
    )
    check_costs("s.kick --only unused", 0, """
      s.kick:4-4: saves 7: unused fn spin
      s.kick:9-9: saves 4: unused let twice
      s.kick:1-1: saves 3: unused const hidden
      s.kick:3-3: saves 2: unused const position
      s.kick:5-5: saves 2: unused fn tick
      s.kick:11-11: saves 2: unused const reach in keeper
      s.kick:12-12: saves 2: unused let spare in inner
      Now: 71 bytes.
      With all that is listed cut (7 of 7): 48 bytes.
      """)
  })
}

test "costs doesn't let a player hide a name until the player ends" with scenarios {
  with_tool(() => {
    function = "fn striker() \{ shoot(their_goal.center, 1.0); }\n"
    player = "player striker \{ on tick() \{ striker(); } }\n"
    write_file("t.kick", function + player)
    check_costs("t.kick --only unused --limit 16", 3, "Now: 20 bytes, 4 over the limit.")

    write_file(
      "u.kick",
      """
        const keeper = 1;
        player keeper \{ on tick() \{ say(keeper); } }
        player winger \{ on tick() \{ winger(); } }
        fn winger() \{ move_to(ball.position, 0.9); }
        let back = 2;
        player back \{ player inner \{ on tick() \{ back = 3; } } }
        fn sweeper() \{ move_to(vec(7, 13), 0.5); }
        player sweeper \{ on tick() \{ say(4); } }
        on goal() \{ say(sweeper); }
        const pivot = 5;
        player pivot \{ const pivot = 6; on tick() \{ say(pivot); } }

        """,
    )
    check_costs("u.kick --only unused", 0, """
      u.kick:7-7: saves 7: unused fn sweeper
      u.kick:10-10: saves 2: unused const pivot
      Now: 68 bytes.
      With all that is listed cut (2 of 2): 58 bytes.
      """)
  })
}
