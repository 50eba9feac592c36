// The tools that a scene can begin with.
import ../protocol { Focus }
import ./clients { ask, join, name_list, ok, subscribe, with_broker }

pub data Tool { name: Text, rules: List<Text>, files: List<Text> = [], dirs: List<Text> = [] }
pub data Setup { tools: List<Tool>, focus: Text? = none }

// Runs a scenario with these tools, and a recognizer that's called "mic".
pub fn with_setup(setup: Setup, scenario: fn()) {
  with_broker(() => {
    join("recognizer", "mic")
    for tool in setup.tools {
      join("tool", tool.name)
      subscribe(tool.name, tool.rules)
      for (list, names) in [("files", tool.files), ("dirs", tool.dirs)] {
        if names.is_empty() { continue }
        expect ask(tool.name, name_list(list, names.map(name => name[..]))) == ok
      }
    }

    if setup.focus is some(tool) { expect ask("mic", :focus(Focus { tool })) == ok }
    scenario()
  })
}

// Two tools that share "close". Neither has the focus.
pub const desk: Setup = Setup {
  tools: [
    Tool {
      name: "editor",
      rules: [
        "save = save [file]",
        "close = close",
        "open = open <file:@files> [line <line:number>]",
      ],
    },
    Tool { name: "shell", rules: ["test = run tests", "close = close"] },
  ],
}

// Three tools whose phrases overlap.
pub fn rivals(focus: Str) -> Setup {
  Setup {
    tools: [
      Tool {
        name: "editor",
        rules: ["line = line <n:number>", "open = open <file:@files>", "close = close tab"],
        files: ["main", "main test"],
      },
      Tool { name: "menu", rules: ["pick = <n:1..9>", "more = <n:1..9> more"] },
      Tool { name: "terminal", rules: ["test = test", "close = close tab"] },
    ],
    focus,
  }
}

// Two tools that share "close tab".
pub const tabs: Setup = Setup {
  tools: [
    Tool {
      name: "editor",
      rules: ["close = close tab", "up = up", "open = open <f:@files>"],
      files: ["main = old.py"],
    },
    Tool { name: "terminal", rules: ["close = close tab", "test = run test"] },
  ],
  focus: "editor",
}

pub const dictating_editor: List<Text> = [
  "type = type <t:text>",
  "search = search [for] <t:text>",
  "next = search next",
  "replace = replace <old:text> with <new:text>",
  "delete = delete line",
  "save = save",
]

pub const dictating_terminal: List<Text> = ["commit = commit [<message:text>]", "test = run test"]

// Two tools that have text slots.
pub const dictation: Setup = Setup {
  tools: [
    Tool { name: "editor", rules: dictating_editor },
    Tool { name: "terminal", rules: dictating_terminal },
  ],
  focus: "editor",
}

// Tools for a recognizer that writes sentences.
pub const sentences: Setup = Setup {
  tools: [
    Tool {
      name: "editor",
      rules: [
        "save = save [file]",
        "delete = delete line",
        "line = line <n:number>",
        "move = [<n:1..99>] (up | down)",
        "open = open <f:@files>",
        "next = search next",
        "search = search <t:text>",
      ],
      files: ["main.py", ".env", "Dr. Who"],
    },
    Tool { name: "terminal", rules: ["test = run test"] },
  ],
  focus: "editor",
}

pub const workbench_editor: List<Text> = [
  "close = close tab",
  "save = save",
  "type = type <t:text>",
  "line = line <n:number>",
  "open = open <f:@files>",
]

// Tools with several kinds of slot, and a name whose value is a mark.
pub const workbench: Setup = Setup {
  tools: [
    Tool { name: "editor", rules: workbench_editor },
    Tool {
      name: "terminal",
      rules: ["close = close tab", "cd = cd <d:@dirs>"],
      dirs: ["here = ."],
    },
  ],
  focus: "editor",
}
