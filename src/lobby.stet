// The routes for opening, joining, leaving and looking up campaigns.
import codec
import json { Json }
import server/http { Created, Reply, Request, Response, SignedIn }
import server/saved_state { Tx }
import server/verbs { Verbs }
import ./access { Viewer }
import ./calendar { Calendar, DayCount, DaySeconds }
import ./campaign { Campaign, Player, Seed, Title }
import ./referee
import ./side { SideCount }
import ./state { database, State }
import ./views { CampaignView, MapView }

pub fn add_routes(edit router: http.Router<Text>) {
  router.write("POST /campaigns", open)
  router.write("POST /seats", take_seat)
  router.write("DELETE /campaigns/:id/seat", leave_campaign)
  router.read("GET /campaigns", list)
  router.read("GET /campaigns/:id", show)
  router.read("GET /campaigns/:id/map", show_map)
}

data NewCampaign is Json {
  title: Title,
  seed: Seed,
  players: SideCount = 6,
  days: DayCount = 20,
  day_seconds: DaySeconds = 86_400,
  deadlines_at: Moment? = none,
}

fn open(caller: SignedIn<Text>, request: Request, new: NewCampaign) -> Response {
  invitation = codec.hex(Random.bytes(16))
  database.write(request, caller, (state, tx) => {
    id = tx.new_id()
    calendar = Calendar {
      day_count: new.days,
      day_seconds: new.day_seconds,
      anchor: new.deadlines_at else tx.now,
    }

    state.campaigns.insert(
      id,
      Campaign(new.title, new.seed, new.players, calendar, invitation, player_for(tx)),
    )
    Created(views.campaign_view(access.writer_for(tx).seat(state, id))).respond()
  })
}

data Invited is Json { invitation: Text }

fn take_seat(caller: SignedIn<Text>, request: Request, invited: Invited) -> Response {
  database.write(request, caller, (state, tx) => {
    viewer = access.writer_for(tx)
    id = viewer.invited_to(state, invited.invitation)
    referee.admit(edit state, id, player_for(tx), tx.now)
    Created(views.campaign_view(viewer.seat(state, id))).respond()
  })
}

fn leave_campaign(caller: SignedIn<Text>, request: Request, id: Str) -> Response {
  database.write(request, caller, (state, tx) => {
    seat = access.writer_for(tx).seat(state, id)
    state.unseat(seat.campaign_id, tx.user_id)
    http.empty(204)
  })
}

fn player_for(tx: Tx) -> Player {
  member = tx.members.get(tx.user_id) else panic("a signed-in caller is a member")
  Player { member_id: member.id, name: member.name }
}

pub data CampaignList is Json { campaigns: List<CampaignView> }

fn list(caller: SignedIn<Text>, request: Request) -> CampaignList {
  database.read(request, state => list_reply(state, access.viewer_for(caller)))
}

pub fn list_reply(state: State, viewer: Viewer) -> CampaignList {
  CampaignList { campaigns: viewer.seats(state).map(seat => views.campaign_view(seat)) }
}

fn show(caller: SignedIn<Text>, request: Request, id: Str) -> CampaignView {
  database.read(request, state => campaign_reply(state, access.viewer_for(caller), id))
}

pub fn campaign_reply(state: State, viewer: Viewer, id: Str) -> CampaignView {
  views.campaign_view(viewer.seat(state, id))
}

fn show_map(caller: SignedIn<Text>, request: Request, id: Str) -> MapView {
  database.read(request, state => map_reply(state, access.viewer_for(caller), id))
}

pub fn map_reply(state: State, viewer: Viewer, id: Str) -> MapView {
  views.map_view(viewer.seat(state, id).campaign.atlas)
}
