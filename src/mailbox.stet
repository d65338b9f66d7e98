// What the server stores, and the only code that changes it.
import server/saved_state
import server/store
import ./notice { Notice, NoticeId }
import ./refusal { Refusal }

pub type Mailbox { notices: store.Table<NoticeId, Notice> = store.Table() }

pub Mailbox is store.Tables

pub const database = saved_state.Database<Mailbox>.new()

pub Mailbox is saved_state.Stored {
  fn rules(_before: Mailbox, _after: Mailbox, edit _tx: saved_state.Tx) {}
}

// Posting a notice again changes nothing, so a phone can retry.
pub fn Mailbox.post(edit self, notice: Notice) fails Refusal {
  id = notice.id()
  if @notices.get(id) is some(earlier) {
    if earlier.digest != notice.digest { fail :id_taken }
    return
  }

  @notices.insert(id, notice)
}
