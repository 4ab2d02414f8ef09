// A small department, which most scenes start from.
import calls { Seen }
import server/scenarios { TestClient }
import ./people { invited }
import ./stations
import ./vehicles

// Olga is an officer, and Ann and Bo are firefighters. The rest are ids. Engine 1 is based at
// Harbor, and Ladder 2 at Hilltop.
pub data Department {
  olga: TestClient,
  ann: TestClient,
  bo: TestClient,
  ann_id: Text,
  bo_id: Text,
  harbor: Text,
  hilltop: Text,
  engine: Text,
  ladder: Text,
}

pub fn Department.new() -> Department {
  ((olga, _), (ann, ann_id), (bo, bo_id)) =
    (invited("olga", :officer), invited("ann"), invited("bo"))
  harbor = olga.send(Server.stations.add("Harbor"))
  hilltop = olga.send(Server.stations.add("Hilltop"))
  engine =
    olga.send(Server.vehicles.add(harbor, vehicles.Details { name: "Engine 1", kind: :engine }))
  ladder =
    olga.send(Server.vehicles.add(hilltop, vehicles.Details { name: "Ladder 2", kind: :ladder }))
  Department { olga, ann, bo, ann_id, bo_id, harbor, hilltop, engine, ladder }
}

pub fn Department.move(self, vehicle_id: Str, station_id: Str) {
  seen = Seen.of(@olga.send(Server.vehicles.one(vehicle_id)))
  @olga.send(Server.vehicles.move(seen, station_id))
}
