// A made-up neighborhood for the first visit. The cable into CTO Ipês is slowly fading, the Rocha
// home has a fault of its own, and the cable into CTO Buritis faded and was repaired.
import time { Date, TimeOfDay }
import ./rules/entries { Entry, Event }
import ./rules/levels { Level }
import ./rules/logbook { Logbook }
import ./rules/network { Details, Name, PointId }

type Builder { book: Logbook, today: Date, street: Text = "", last_box: PointId? = none }

// Each is a number of days ago, and the level that was read then.
type Visits = [(Int, Level)]

fn Builder.log(edit self, point: PointId, days_ago: Int, hour: Int, event: Event, note: Str = "") {
  date = @today.plus_days(-days_ago) else panic("the calendar goes back that far")
  at = TimeOfDay.of(hour, point * 2, 0) else panic("the example has fewer than 30 points")
  @book.log(Entry { point, date, time: at, event, note })
}

fn Builder.box(edit self, name: Name, street: Str, feeder: PointId?, visits: Visits) -> PointId {
  id = @book.add_point(:box, Details { name, address: street, feeder })
  for (days_ago, level) in visits { @log(id, days_ago, 14, :reading(level)) }
  (@street, @last_box) = (street, id)
  id
}

// The home is fed by the box that was added last.
fn Builder.home(edit self, name: Name, number: Int, visits: Visits) {
  id = @book.add_point(:home, Details { name, address: "{@street}, {number}", feeder: @last_box })
  for (days_ago, level) in visits { @log(id, days_ago, 14, :reading(level)) }
}

fn Builder.add_matriz(edit self) {
  trunk = @box("CEO Matriz", "Praça da Matriz", none, [(180, -8.2), (120, -8.3), (75, -8.3)])

  _ = @box("CTO Ipês", "Rua dos Ipês", trunk, [(180, -17.6), (120, -17.8), (75, -18.4)])
  @home("Almeida", 12, [
    (178, -19.2), (120, -19.4), (75, -20.1), (44, -20.9), (16, -21.9), (3, -22.5),
  ])
  @home("Barbosa", 30, [(178, -20.1), (118, -20.2), (58, -21.4), (9, -23.1)])
  @home("Cardoso", 47, [(176, -18.8), (96, -19.2), (58, -20.0)])
  @home("Duarte", 58, [(176, -19.7), (96, -20.2), (44, -21.3), (2, -23.1)])
  @home("Esteves", 71, [])

  _ = @box("CTO Jatobá", "Rua do Jatobá", trunk, [(180, -17.9), (110, -18.0)])
  @home("Ferreira", 8, [(174, -19.5), (110, -19.6), (52, -19.7)])
  @home("Gonçalves", 21, [(174, -20.4), (88, -20.3)])
  @home("Henriques", 35, [])
  @home("Lima", 40, [(12, -20.8)])
}

fn Builder.add_estacao(edit self) {
  trunk = @box("CEO Estação", "Largo da Estação", none, [(179, -7.9), (100, -8.0), (21, -8.0)])

  _ = @box("CTO Pitangas", "Rua das Pitangas", trunk, [(179, -17.2), (92, -17.3), (6, -17.3)])
  @home("Moreira", 5, [(172, -18.9), (92, -19.0), (27, -19.1)])
  @home("Nunes", 19, [(172, -19.8), (130, -19.7), (64, -19.9), (6, -19.9)])
  @home("Oliveira", 33, [(170, -20.6), (64, -20.7)])
  @home("Rocha", 52, [(170, -19.4), (130, -19.9), (92, -20.6), (38, -21.2), (6, -24.0)])
  @home("Santos", 66, [(168, -20.0), (85, -20.2), (14, -20.1)])

  buritis = @box("CTO Buritis", "Travessa dos Buritis", trunk, [
    (179, -17.4), (100, -20.3), (82, -17.7), (21, -17.8),
  ])
  @log(buritis, 82, 10, :repair, note: "Water in the splice at pole 14. Dried and respliced.")
  @home("Teixeira", 3, [(166, -19.1), (146, -19.9), (112, -21.5), (82, -19.4), (21, -19.5)])
  @home("Uchoa", 14, [(166, -20.3), (146, -21.0), (104, -23.0), (80, -20.6), (18, -20.5)])
  @home("Vieira", 26, [(164, -19.6), (100, -22.4), (80, -19.9), (40, -20.0)])

  _ = @box("CTO Cajueiro", "Rua do Cajueiro", trunk, [(179, -18.1), (70, -18.2), (11, -18.3)])
  @home("Xavier", 101, [(160, -20.9), (70, -21.0), (11, -21.2)])
  @home("Yamada", 115, [(160, -19.9), (124, -20.0), (25, -20.2)])
  @home("Zanetti", 128, [(158, -21.3), (48, -21.2), (11, -21.6)])
  @home("Pereira", 140, [])
}

// Its dates are counted back from `today`, so that its last readings are always recent.
pub fn logbook_on(today: Date) -> Logbook {
  var builder = Builder { book: Logbook(), today }
  builder.book.settings.title = "Vila Aurora"
  builder.add_matriz() catch _ { panic("the example is a valid network") }
  builder.add_estacao() catch _ { panic("the example is a valid network") }
  builder.book
}
