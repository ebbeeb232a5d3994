// How the array works, in three pictures.
import ../rules/stripe { Piece }

pub view Primer() {
  <div class="primer">
    <Lesson title="Any four will do" pieces={[:sound, :sound, :missing, :sound, :sound, :sound]}>
      "A file is cut into stripes. Each has four pieces of data and one or two spares, all on different disks."
    </Lesson>
    <Lesson title="Bad spots hide" pieces={[:sound, :bad_spot, :missing, :sound, :sound, :sound]}>
      "A piece can rot unseen until something reads it. A stripe that's down to four is one failure from loss."
    </Lesson>
    <Lesson title="A new disk is empty" pieces={[:sound, :sound, :blank, :sound, :sound, :sound]}>
      "It protects a stripe only once that's rebuilt onto it. The rebuild takes the most exposed first."
    </Lesson>
  </div>
}

view Lesson(title: Str, pieces: [Piece], children: view()) {
  <div class="lesson">
    <div class="picture dark" aria-hidden="true">
      for place, piece in pieces key place { <span class="piece piece-{piece.name}"></span> }
    </div>
    <h3>{title}</h3>
    <p>children()</p>
  </div>
}
