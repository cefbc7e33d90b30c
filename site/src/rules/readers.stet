// What the educator knows about her readers' fingers.
import json { Json }
import ./gaps { Gap }
import ./lettering { Lettering }
import ./textures { Likeness }
import ./thin { Feature }

pub data Readers {
  feature: Feature = 3,
  gap: Gap = 2,
  lettering: Lettering = :both,
  likeness: Likeness = Likeness.usual(),
}

pub Readers is Json

// How many cells a shape may give up at a corner before that counts as a lost part.
pub fn Readers.allowance(self) -> Int { @gap + @feature }
