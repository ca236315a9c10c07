// For the scripts that run the built server on an earlier build's journal. Each journal has one
// corporation, whose chief is Cleo.
import exec
import io
import json { Json }
import web
import ./built_server { Item, start }

data Listing is Json { items: List<Item> }

pub fn start_on(journal: [u8]) -> exec.Child {
  io.make_folders("data")
  io.save("data/state.1", journal)
  start()
}

fn Listing.ids(self) -> List<Text> { @items.map(it => it.id) }

pub fn corporation_id(chief: web.Client) -> Text {
  chief.get_json<Listing>("/corporations").ids()[0]
}

// The newest comes first.
pub fn quarter_ids(chief: web.Client) -> List<Text> {
  chief.get_json<Listing>("/corporations/{corporation_id(chief)}/quarters").ids()
}

// The oldest comes first.
pub fn challenge_ids(chief: web.Client, quarter_id: Str) -> List<Text> {
  chief.get_json<Listing>("/quarters/{quarter_id}/challenges").ids()
}
