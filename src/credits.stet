// Who is thanked for a joined song.
import json { Json }
import ./agreed_section { AgreedSection }
import ./joining { AgreedSong, JoinedSong }

// A player's share of one section: the measures where their notes were agreed, and those of them
// where their reading was the one picked.
pub data Contribution {
  section: Text,
  player: Text,
  agreed_measures: List<Int> = [],
  picked_measures: List<Int> = [],
}

pub data Credits { requested_by: Text, outlined_by: Text, transcribers: List<Contribution> }
pub Credits is Json

spec fn agreed_on(player: Text, section: AgreedSection, number: Int) -> Bool {
  section.measures.get(number - 1) is some(agreement)
    and (agreement.first.player == player or agreement.second.player == player)
}

// The player agreed on at least one of the section's measures, and on all that are listed.
spec fn Contribution.is_earned_in(self, section: AgreedSection) -> Bool {
  @section == section.name
    and not @agreed_measures.is_empty()
    and every number in @agreed_measures { agreed_on(@player, section, number) }
}

spec fn is_credited(shares: [Contribution], player: Text, section: Text, number: Int) -> Bool {
  any share in shares {
    share.section == section and share.player == player and share.agreed_measures.has(number)
  }
}

spec fn credits_everyone(shares: [Contribution], section: AgreedSection) -> Bool {
  every i, agreement in section.measures {
    is_credited(shares, agreement.first.player, section.name, i + 1)
      and is_credited(shares, agreement.second.player, section.name, i + 1)
  }
}

pub fn contributions(song: AgreedSong, joined: JoinedSong) -> List<Contribution> {
  claim every share in result {
    any section in song.sections { share.is_earned_in(section) }
  }

  claim every section in song.sections { credits_everyone(result, section) }

  var found = List<Contribution>()
  for section in song.sections {
    played = joined.played.first_where(each => each.name == section.name)
      else panic("a section is never played")
    found.append(contributions_to(section, played.arrangement.players))
  }

  found
}

// `picked` says whose reading each measure came from.
fn contributions_to(section: AgreedSection, picked: [Text]) -> List<Contribution> {
  claim every share in result { share.is_earned_in(section) }
  claim credits_everyone(result, section)

  var by_player = Map<Text, Contribution>()
  for index, agreement in section.measures {
    invariant every player, share in by_player {
      share.player == player and share.is_earned_in(section)
    }

    invariant every i in 0..index {
      by_player.get(section.measures[i].first.player) is some(first)
        and first.agreed_measures.has(i + 1)
        and by_player.get(section.measures[i].second.player) is some(second)
        and second.agreed_measures.has(i + 1)
    }

    for player in [agreement.first.player, agreement.second.player] {
      edit share =
        by_player.get_or_insert(player, Contribution { section: copy section.name, player })
      share.agreed_measures.push(index + 1)
      if picked[index] == player { share.picked_measures.push(index + 1) }
    }
  }

  by_player.values()
}

// Replaces each member's id with their name.
pub fn Credits.with_names(self, name_of: fn(Str) -> Text) -> Credits {
  Credits {
    requested_by: name_of(@requested_by),
    outlined_by: name_of(@outlined_by),
    transcribers: @transcribers.map(share => Contribution {
      ..share,
      player: name_of(share.player),
    }),
  }
}

pub fn Credits.to_text(self) -> Text {
  var text = "Requested by {@requested_by}\nOutlined by {@outlined_by}\n"
  for shares in @transcribers.chunks_by(share => share.section) {
    text.add(
      "[{shares[0].section}] transcribed by {shares.map(share => share.player).join(", ")}\n"
    )
  }

  text
}
