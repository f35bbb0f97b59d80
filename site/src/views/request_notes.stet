import avatar { Avatar }
import icons { Icon }
import widgets/toasts
import ../rules/requests { Request, write_requests }
import ../sheet

pub view RequestNotes() {
  live requests = write_requests(sheet.party, sheet.spread.plans, sheet.asks)

  if @requests.is_empty() {
    <p class="empty">"Add guests and dishes, and there'll be a message here for each cook."</p>
  }
  <div class="notes">
    for request in @requests key (request.cook?.id else "") { <Note request={request}/> }
  </div>
}

view Note(request: Request) {
  name = request.cook?.name else "The host"

  <article class="note">
    <header>
      <Avatar name={name}/>
      <h2>{name}</h2>
      <button
        class="small"
        aria-label="Copy the request for {name}"
        on.click={copy_text(request.text)}
      >
        <Icon name={icons.clipboard_copy}/>"Copy"
      </button>
    </header>
    <p>{request.text}</p>
  </article>
}

action copy_text(text: Text) {
  queue if running

  if await Clipboard.write(text) {
    toasts.show("Copied. Paste it into a message.", kind: :success)
  } else {
    toasts.show("This browser wouldn't copy it. Select the text instead.", kind: :error)
  }
}
