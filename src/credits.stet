// Who is thanked for a joined song.
import json { Json }
import ./joining { AgreedSong, JoinedSong }

// A player's share of one section: the measures where their notes were agreed, and those of them
// where their version was the one picked.
pub data Contribution {
  section: Text,
  player: Text,
  agreed_measures: List<Int> = [],
  picked_measures: List<Int> = [],
}

pub data Credits { requested_by: Text, outlined_by: Text, transcribers: List<Contribution> }
pub Credits is Json

pub fn contributions(song: AgreedSong, joined: JoinedSong) -> List<Contribution> {
  var found = List<Contribution>()
  for section in song.sections {
    played = joined.played.first_where(each => each.name == section.name)
      else panic("a section is never played")
    var by_player = Map<Text, Contribution>()
    for index, agreement in section.measures {
      for player in [agreement.first.player, agreement.second.player] {
        edit share =
          by_player.get_or_insert(player, Contribution { section: copy section.name, player })
        share.agreed_measures.push(index + 1)
        if played.arrangement.players[index] == player { share.picked_measures.push(index + 1) }
      }
    }

    found.append(by_player.values())
  }

  found
}

// Replaces each member's id with their name.
pub fn Credits.with_names(self, name_of: fn(Str) -> Text) -> Credits {
  Credits {
    requested_by: name_of(@requested_by),
    outlined_by: name_of(@outlined_by),
    transcribers: @transcribers.map(share => Contribution {
      ..share,
      player: name_of(share.player),
    }),
  }
}

pub fn Credits.to_text(self) -> Text {
  var text = "Requested by {@requested_by}\nOutlined by {@outlined_by}\n"
  for shares in @transcribers.chunks_by(share => share.section) {
    text.add(
      "[{shares[0].section}] transcribed by {shares.map(share => share.player).join(", ")}\n"
    )
  }

  text
}
