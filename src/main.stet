// inbox --listen HOST:PORT --data FOLDER --roster FILE
//
// A UDP mailbox for flood volunteers' supply notices. PROTOCOL.md has the wire format.
import cli
import net
import serving
import settings
import system
import tasks
import server/saved_state
import ./answers
import ./changes
import ./copies
import ./envelope
import ./gate { Gate }
import ./mailbox { database, Mailbox }
import ./roster { Roster }
import ./sweeper

claim never uses Udp.reply except [handle_datagram]

// A receipt can only come from a datagram.
claim never uses saved_state.Database.change except [changes.save, changes.save_confirmations]
claim never uses changes.save_confirmations except [handle_datagram]
claim never uses Mailbox.confirm except [changes.save_confirmations]

// So can a notice.
claim never uses Mailbox.post except [handle_datagram]
claim never uses Mailbox.enqueue except [Mailbox.post]

// A change that returns has been saved.
claim never uses saved_state.Tx.rollback
claim never uses saved_state.Tx.dry_run

// While this many requests wait for the disk, later ones queue in the socket or are lost.
const max_requests_at_once = 1_024

data Options is cli.Cli {
  listen: net.Address,  // where phones send their datagrams
  data: cli.File,       // the folder that holds the mailbox
  roster: cli.File,     // the volunteers and their keys
}

data Datagram { sender: net.Peer, bytes: List<u8> }

fn next_datagram(socket: net.Socket) -> tasks.Next<Datagram> {
  var bytes = List<u8>()
  match Udp.receive(socket, edit bytes, envelope.max_datagram_size) {
    :ok(_, sender) => :ok(Datagram { sender, bytes })
    :refused | :timed_out => :not_yet
    :closed | :canceled | :malformed => :done
  }
}

fn handle_datagram(socket: net.Socket, gate: Gate, datagram: Datagram) {
  // Every reply fits the caller's datagram limit.
  claim before Udp.reply(_, _, bytes) { envelope.allows(datagram.bytes, bytes.size) }

  // A notice is only confirmed for a volunteer who signed a request which says that it's held.
  claim before changes.save_confirmations(volunteer, ids) {
    envelope.is_signed_by(datagram.bytes, gate.roster, volunteer)
      and every id in ids { answers.says_held(envelope.request_in(datagram.bytes), id) }
  }

  // No notice is posted unless its author's key signed its post or sealed it, byte for byte.
  claim before Mailbox.post(_, notice, _, _) {
    datagram.bytes.be16(1) is some(caller)
      and envelope.is_signed_by(datagram.bytes, gate.roster, caller)
      and answers.is_from_author(notice, gate.roster, caller, envelope.request_in(datagram.bytes))
  }

  // Carrying or offering never confirms a notice or reads its receipts, and an offer changes
  // nothing.
  claim if envelope.request_in(datagram.bytes).first() is some(6 | 7) {
    changes.save_confirmations never called and Mailbox.report never called
  }

  claim if envelope.request_in(datagram.bytes).first() == 7 {
    saved_state.Database.change never called
  }

  // A reply of `notices` or `noted` means that every held notice that was waiting is confirmed.
  claim before Udp.reply(_, _, bytes) {
    if bytes.get(4) is some(2 | 3) {
      datagram.bytes.be16(1) is some(caller)
        and answers.has_settled_all(caller, envelope.request_in(datagram.bytes))
    }
  }

  // Any reply but a token or a refusal is the answer to the signed request, for whoever signed it.
  claim before Udp.reply(_, _, bytes) {
    bytes.get(4) is some(0 | 7) or any answers.answer(_, caller, request, _, _) returned answer {
      envelope.is_signed_by(datagram.bytes, gate.roster, caller)
        and request == envelope.request_in(datagram.bytes)
        and envelope.holds_reply(bytes, answer)
    }
  }

  sender = datagram.sender.endpoint() else return
  reply = gate.respond(datagram.bytes, sender.address) else return

  // If the reply is lost, here or on the way, the phone asks again.
  _ = Udp.reply(socket, datagram.sender, reply)
}

// Gives each datagram a task of its own. Returns true if it was canceled, and false if the socket
// failed.
fn serve(socket: net.Socket, gate: Gate) -> Bool {
  tasks.workers<Datagram>(
    max_tasks: max_requests_at_once,
    limits: tasks.request_limits,
    () => next_datagram(socket),
    datagram => handle_datagram(socket, gate, datagram),
  )
  tasks.is_canceled()
}

fn run(address: net.Address, gate: Gate) -> u8 {
  _serving = serving.begin()
  socket = net.listen_udp(address.host, address.port)
  Console.line("ready")
  was_told_to_stop =
    tasks.cancel_when(() => serve(socket, gate), () => { _ = Signal.wait_for_term() })
  if was_told_to_stop { return 0 }
  Log.line("the socket failed")
  1
}

fn read_roster() -> Roster {
  file = cli.given<Options>().roster.path()
  settings.read_config<Roster>(file, (text, _) => roster.parse(text))
}

// The exit code is 2 for a bad option or roster, 3 if the data is in use, 4 if it's damaged, and 1
// for any other failure.
fn main() -> u8 {
  system.private_file_modes()
  options = cli.read<Options>("inbox")
  gate = Gate(settings.load(read_roster))
  with saved_state.Store = database.open_in(options.data.path()),
      copies.Requests = copies.Histories() {
    database.upkeep().run(() => tasks.cancel_when(() => run(options.listen, gate), sweeper.run))
  }
}
