// The routes for opening a campaign.
import json { Json }
import server/http { Created, Reply, Request, Response, SignedIn }
import server/saved_state { Tx }
import server/verbs { Verbs }
import ./campaign { Campaign, Player, Seed, Title }
import ./side { SideCount }
import ./state { database }

pub fn add_routes(edit router: http.Router<Text>) { router.write("POST /campaigns", open) }

data NewCampaign is Json { title: Title, seed: Seed, players: SideCount = 6 }
data CampaignResponse is Json { id: Text, title: Text, seed: Int }

fn open(caller: SignedIn<Text>, request: Request, new: NewCampaign) -> Response {
  database.write(request, caller, (state, tx) => {
    id = tx.new_id()
    state.campaigns.insert(id, Campaign(new.title, new.seed, new.players, player_for(tx)))
    Created(CampaignResponse { id, title: new.title, seed: new.seed }).respond()
  })
}

fn player_for(tx: Tx) -> Player {
  member = tx.members.get(tx.user_id) else panic("a signed-in caller is a member")
  Player { member_id: member.id, name: member.name }
}
