// The state that all connections share. Each request is one change to a draft of it, so a request
// that fails changes nothing.
import shared_state { SharedState }
import ./protocol { Error, Hello }

// Each role has places of its own, so that observers can't keep a tool out.
const max_per_role = 64

// Only a tool is known by its name, so no other client can take that name from it.
pub type Client = tool(Text) | observer(Int) | recognizer(Int)

pub shared port Shared = SharedState<Bus>

pub type Bus { tools: Set<Text> = Set(), observers: Set<Int> = Set(), clients_joined: Int = 0 }

pub fn new() -> SharedState<Bus> { shared_state.new(Bus {}) }

pub fn Bus.join(edit self, hello: Hello) -> Client fails Error {
  @clients_joined += 1
  match hello.role {
    :tool => {
      if @tools.has(hello.name) {
        fail Error { code: :name_taken, message: "a tool named {hello.name} is already connected" }
      }

      check_room(@tools.size, "tools")
      @tools.add(hello.name)
      :tool(hello.name)
    }
    :observer => {
      check_room(@observers.size, "observers")
      @observers.add(@clients_joined)
      :observer(@clients_joined)
    }
    :recognizer => :recognizer(@clients_joined)
  }
}

fn check_room(connected: Size, kind: Str) fails Error {
  if connected >= max_per_role {
    fail Error { code: :over_limit, message: "at most {max_per_role} {kind} can be connected" }
  }
}

pub fn Bus.leave(edit self, client: Client) {
  match client {
    :tool(name) => @tools.swap_remove(name)
    :observer(id) => @observers.swap_remove(id)
    :recognizer(_) => {}
  }
}
