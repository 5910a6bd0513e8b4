// Offers the sample chain to an admin who has no centers, and its removal once it's loaded.
import locale
import widgets/dialog
import ../../src/centers { ListedCenter }
import ../../src/sample

pub view SamplePanel(listed: List<ListedCenter>) {
  live names = listed.filter(center => center.is_sample).map(center => center.details.name)

  fn clear() {
    detail = "This deletes {locale.list(@names)}, with every room and child in them, including any that you've added."
    if await dialog.confirm(
      "Remove the sample?",
      detail: detail,
      accept: "Remove it",
      is_destructive: true,
    ) {
      await Server.sample.clear()
    }
  }

  if listed.is_empty() {
    <div class="empty">
      <p>"There are no centers yet. Add your own, or look around a made-up chain first."</p>
      <button on.click={await Server.sample.load(locale.zone_name() else "UTC")}>
        "Load a sample chain"
      </button>
    </div>
  } else if not @names.is_empty() {
    <div class="alert">
      <div class="row">
        <p>
          "The sample chain is loaded. You're the parent of one child in it, so you can try both sides."
        </p>
        <button class="link" on.click={await clear()}>"Remove the sample"</button>
      </div>
    </div>
  }
}
