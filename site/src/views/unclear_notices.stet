// An older sheet may have wording that the host was never asked about.
import ../dialogs
import ../rules/avoidance { unclear_words }
import ../rules/older_sheets { taken_apart }
import ../rules/wording { quoted }
import ../sheet

pub view UnclearNotices() {
  for guest in sheet.party.guests {
    unclear = unclear_words(taken_apart(guest.needs))
    if unclear.is_empty() { continue }
    <p class="alert warning">
      <span>
        "The page doesn't understand {quoted(unclear)}. "
        <button class="link" on.click={dialogs.open(:guest(guest))}>
          "Check what {guest.name} avoids"
        </button>
      </span>
    </p>
  }
}
