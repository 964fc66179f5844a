// Copies a link to the plan, and opens one that someone has sent.
import browser
import router
import widgets/toasts
import ./rules/link
import ./state

fn path() -> Text { router.url.cut('#').0 }

pub action copy_link() {
  skip if running

  if await Clipboard.write("{window.origin}{path()}#{link.to_fragment(state.plan)}") {
    toasts.show("Copied a link to this plan.", kind: :success)
  } else {
    toasts.show("This browser wouldn’t copy the link.", kind: :error)
  }
}

task open_shared_plan {
  restart on router.fragment()

  if not link.is_for_a_plan(router.fragment()) { return }
  match link.from_fragment(router.fragment()) {
    some(shared) => await state.open(shared, "Open the shared plan?")
    none =>
      toasts.show("That link’s plan couldn’t be read. It may have been cut short.", kind: :error)
  }

  // Otherwise a reload would open it again, over any changes.
  router.replace("#")
}
