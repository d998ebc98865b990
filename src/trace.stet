// One line for each thing that happens in a run.
import ./lines { value_text }
import ./network { Happening }
import ./notices { NoticeCopy }
import ./relay { Message }
import ./scenario { Change, Tick }

pub fn trace_line(at: Tick, happening: Happening) -> Text {
  what = match happening {
    :changed(change) => change_text(change)
    :sent(from, packet) => "{from} -> {packet.to}: {message_text(packet.message)}"
    :lost(from, packet) => "{from} -> {packet.to}: LOST {message_text(packet.message)}"
    :delivered(relay, contents) => "{relay} acts on {copy_text(contents)}"
    :refused(relay, contents) => "{relay} refuses {copy_text(contents)}"
  }

  "tick {at}: {what}\n"
}

fn change_text(change: Change) -> Text {
  match change {
    :send(author, written) => "{author} writes {written.notice}"
    :upgrade(relay, version) => "{relay} changes to version {version}"
    :cut((a, b)) => "the link between {a} and {b} is cut"
    :mend((a, b)) => "the link between {a} and {b} is mended"
  }
}

fn message_text(message: Message) -> Text {
  match message {
    :hello(hello) => "hello {hello.upgrades} [{hello.understood.keys().join(" ")}]"
    :hello_receipt(upgrades) => "receipt for hello {upgrades}"
    :offer(offer) => {
      count = offer.contents.hops.map(hops => " (hop {hops.crossed} of {hops.limit})") else ""
      "offer {copy_text(offer.contents)}{count}"
    }
    :receipt(contents) => "receipt for {copy_text(contents)}"
  }
}

fn copy_text(contents: NoticeCopy) -> Text {
  fields = contents.fields.map(field => {
    note = if field.translated_from is some(name) { "(for {name})" } else { "" }
    "{field.name}{note}={value_text(field.value)}"
  })

  "{contents.notice} [{fields.join(" ")}]"
}
