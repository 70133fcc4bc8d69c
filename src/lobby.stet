// The routes for opening campaigns and looking them up.
import json { Json }
import server/http { Created, Reply, Request, Response, SignedIn }
import server/saved_state { Tx }
import server/verbs { Verbs }
import ./access
import ./campaign { Campaign, Player, Seed, Title }
import ./side { SideCount }
import ./state { database }
import ./views { CampaignView, MapView }

pub fn add_routes(edit router: http.Router<Text>) {
  router.write("POST /campaigns", open)
  router.read("GET /campaigns", list)
  router.read("GET /campaigns/:id", show)
  router.read("GET /campaigns/:id/map", show_map)
}

data NewCampaign is Json { title: Title, seed: Seed, players: SideCount = 6 }

fn open(caller: SignedIn<Text>, request: Request, new: NewCampaign) -> Response {
  database.write(request, caller, (state, tx) => {
    id = tx.new_id()
    state.campaigns.insert(id, Campaign(new.title, new.seed, new.players, player_for(tx)))
    Created(views.campaign_view(access.writer_for(tx).seat(state, id))).respond()
  })
}

fn player_for(tx: Tx) -> Player {
  member = tx.members.get(tx.user_id) else panic("a signed-in caller is a member")
  Player { member_id: member.id, name: member.name }
}

data CampaignList is Json { campaigns: List<CampaignView> }

fn list(caller: SignedIn<Text>, request: Request) -> CampaignList {
  database.read(request, state => {
    seats = access.viewer_for(caller).seats(state)
    CampaignList { campaigns: seats.map(seat => views.campaign_view(seat)) }
  })
}

fn show(caller: SignedIn<Text>, request: Request, id: Str) -> CampaignView {
  database.read(request, state => views.campaign_view(access.viewer_for(caller).seat(state, id)))
}

fn show_map(caller: SignedIn<Text>, request: Request, id: Str) -> MapView {
  database.read(request, state => {
    views.map_view(access.viewer_for(caller).seat(state, id).campaign.atlas)
  })
}
