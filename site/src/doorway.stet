// The frame around the sign-in form, and the other screens that a visitor can use.
import ../../share/cuts { Cut, CutPiece }
import ../../share/timber
import ./cut_drawing { CutDrawing }
import ./layout { Layout }

pub view VisitorLayout(children: view()) in Layout { <Doorway>children()</Doorway> }

// The drawing over the sign-in form.
const emblem = Cut {
  job: 0,
  board: 0,
  stock: timber.Stock { wood: "Oak", thickness: 38, width: 380 },
  board_length: 4200,
  pieces: [
    CutPiece { part_id: "", name: "Seat", is_seat: true, length: 2400, kerf: 3 },
    CutPiece { part_id: "", name: "Pew end", is_seat: false, length: 920, kerf: 3 },
  ],
  leftover: 874,
  keeps_leftover: true,
}

pub view Doorway(children: view()) {
  <main class="doorway">
    <hgroup>
      <p class="name">"The Offcut Rack"</p>
      <p>"Each piece from the shortest board that will do."</p>
    </hgroup>
    <div aria-hidden="true">
      <CutDrawing cut={emblem} scale={emblem.board_length} is_reserved={false}/>
    </div>
    children()
  </main>
}
