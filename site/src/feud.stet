// A feud is a puzzle with a story.
import ./neighbors { Neighbor }
import ./puzzle { Puzzle }
import ./share { Both }

// What a neighbor says before the peace, and after it.
pub data Speech { neighbor: Neighbor, complaint: Text, apology: Text }

pub data Story { title: Text, tip: Text, speeches: Both<Speech> }

pub data Feud { story: Story, puzzle: Puzzle }
