// The ways to take a finished elephant elsewhere.
import browser
import icons { Icon }
import router
import widgets/toasts
import ./bench
import ./herd
import ./notation
import ./trick { Trick }

task open_link {
  code = router.query("trick") else return
  if notation.read_trick(code) is some(trick) {
    bench.look_at(trick)

    // She isn't saved, so the address has to keep her through a reload.
    await until bench.draft != trick.draft
  } else {
    toasts.show("That link doesn't have a working elephant in it.", kind: :warning, duration: 10s)
  }

  // A reload would otherwise bring the link's elephant back over any changes.
  router.replace("?")
}

fn link_to(trick: Trick) -> Text {
  claim result.ends_with("?trick={notation.write(trick.draft)}")

  address = window.location.href
  page = address.cut('#').0.cut('?').0
  "{page}?trick={notation.write(trick.draft)}"
}

action copy_link() {
  skip if running

  link = link_to(bench.trick else return)
  if await Clipboard.write(link) {
    toasts.show("Link copied.", kind: :success)
  } else {
    toasts.show("This browser wouldn't copy the link. Here it is: {link}", duration: 0s)
  }
}

// The sheet itself is drawn by Printout. The argument shows that there's something to put on it.
fn print_out(_finished: Trick) { Window.print() }

pub view Sharing() {
  is_unfinished = bench.trick is none
  is_kept = bench.trick is some(trick) and herd.has(trick)

  <div class="sharing">
    <button
      class="ghost small"
      disabled={is_unfinished or is_kept}
      on.click={herd.keep(bench.trick else return)}
    >
      <Icon name={if is_kept { icons.check } else { icons.heart }}/>
      if is_kept { "In your herd" } else { "Keep her" }
    </button>
    <button class="ghost small" disabled={is_unfinished} on.click={copy_link()}>
      <Icon name={icons.link}/>
      "Copy a link"
    </button>
    <button
      class="ghost small"
      disabled={is_unfinished}
      on.click={print_out(bench.trick else return)}
    >
      <Icon name={icons.scissors}/>
      "Print and cut"
    </button>
  </div>
}
