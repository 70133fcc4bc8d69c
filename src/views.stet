// Campaigns, maps and plans as players are sent them. These have their own types, so that a field
// that's added to a stored row isn't sent by accident.
import json { Json }
import ./access { Seat }
import ./atlas { Atlas, TownId }
import ./dispatch { StandingDispatch, WrittenStandingOrder }
import ./orders { StandingOrder }
import ./plan { Departure, Source }
import ./side { Side }
import ./victory { Standing }

pub type Status = gathering | marching | over

pub data CampaignView {
  id: Text,
  title: Text,
  seed: Int,
  days: Int,
  day_seconds: Int,
  you: Side,
  players: List<PlayerView>,
  status: Status = :gathering,
  invitation: Text? = none,
  day: Int? = none,
  deadline: Moment? = none,
  standings: List<Standing>? = none,
}

pub CampaignView is Json

// An empty seat has no name.
pub data PlayerView { side: Side, name: Text? }

pub fn campaign_view(seat: Seat) -> CampaignView {
  campaign = seat.campaign
  view = CampaignView {
    id: seat.campaign_id,
    title: campaign.title,
    seed: campaign.seed,
    days: campaign.calendar.day_count,
    day_seconds: campaign.calendar.day_seconds,
    you: seat.side,
    players: campaign.sides().map(side => PlayerView { side, name: campaign.player(side)?.name }),
  }

  match campaign.phase {
    :gathering => CampaignView { ..view, invitation: campaign.invitation }
    :marching(turn) => CampaignView {
      ..view,
      status: :marching,
      day: turn.day,
      deadline: turn.deadline,
    }
    :over(ending) => CampaignView {
      ..view,
      status: :over,
      day: ending.last_day,
      standings: ending.standings,
    }
  }
}

pub data MapView { towns: List<TownView> }
pub MapView is Json

pub data TownView {
  name: Text,
  grain: Int,
  capital_of: Side?,
  x: Int,
  y: Int,
  roads: List<RoadView>,
}

pub data RoadView { to: Text, miles: Int }

pub fn map_view(atlas: Atlas) -> MapView {
  var towns = List<TownView>()
  for id, town in atlas.towns {
    roads = atlas.neighbors(id).map(other => RoadView {
      to: atlas.name(other),
      miles: atlas.miles(id, other) else panic("a road leads to each neighbor"),
    })

    towns.push(TownView {
      name: town.name,
      grain: town.grain,
      capital_of: town.capital_of,
      x: town.x,
      y: town.y,
      roads,
    })
  }

  MapView { towns }
}

pub data PlanView is Json {
  day: Int,
  standing_orders: List<WrittenStandingOrder>,
  lapsed: List<Text>,
  columns: List<ColumnView>,
}

pub data ColumnView {
  from: Text,
  men: Int,
  route: List<Text>,
  wait_hours: Int,
  onward: List<Text>,
  source: Source,
}

pub fn plan_view(
  atlas: Atlas,
  day: Int,
  standing: [StandingOrder],
  lapsed: [TownId],
  columns: [Departure],
) -> PlanView {
  PlanView {
    day,
    standing_orders: StandingDispatch.of(atlas, standing).orders,
    lapsed: atlas.names(lapsed),
    columns: columns.map(column => column_view(atlas, column)),
  }
}

fn column_view(atlas: Atlas, column: Departure) -> ColumnView {
  ColumnView {
    from: atlas.name(column.order.from),
    men: column.order.men,
    route: atlas.names(column.order.route),
    wait_hours: column.order.wait_hours,
    onward: atlas.names(column.onward),
    source: column.source,
  }
}
