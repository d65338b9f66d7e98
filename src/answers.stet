// Carries out each request. A reply is only made once the request's change is on disk.
import error
import server/rules
import ./mailbox { database }
import ./notice { Notice, Volunteer }
import ./refusal { Refusal }
import ./roster { Roster }
import ./wire { Reply }

pub fn answer(roster: Roster, caller: Volunteer, request: [u8]) -> Reply {
  carry_out(roster, caller, request) catch e {
    match e {
      Refusal(reason) => :refused(reason)
      error.Error(failure) => {
        Log.line("can't save a change: {failure}")
        :refused(:try_later)
      }
    }
  }
}

fn carry_out(roster: Roster, caller: Volunteer, request: [u8]) -> Reply {
  match wire.parse(request) else fail Refusal.malformed {
    :post(notice) => post(roster, caller, notice)
  }
}

fn post(roster: Roster, caller: Volunteer, notice: Notice) -> Reply {
  if notice.author != caller { fail Refusal.not_author }
  if not notice.addressees.all(each => roster.has(each)) { fail Refusal.unknown_addressee }
  database.change(rules.no_caller(), (mailbox, _) => mailbox.post(notice))
  :posted(notice.id())
}
