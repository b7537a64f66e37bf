// The board, and what the teacher is doing with it.
import ../rules/board { Board }
import ../rules/film { Frame }
import ../rules/scene { Ladder, Room, Scene }

pub var board = Board(Scene {
  room: Room { floor: 20 },
  ladders: [Ladder { chalks: Set.of([2, 5, 8]), cans: Set.of([7]) }],
})

pub live room = @board.scene.room
pub live ladders = @board.scene.ladders

// Each ladder as it's to be drawn now.
pub live shots = @ladders.map(ladder => Frame.first(ladder, @room))
