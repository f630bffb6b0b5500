// Helpers that remove or change the save behind a game's back.
import io
import server/scenarios { main_host, read_file_bytes, write_file }
import ./machine { save_file }
import ./player { gentle, save_after }

pub type Removal = folder | file | swap_for_empty

pub fn remove(removal: Removal) {
  main_host().run_function(() => match removal {
    :folder => io.remove_tree("saves")
    :file => io.remove(save_file)
    :swap_for_empty => {
      io.remove_tree("moved")
      io.rename("saves", "moved")
      io.make_folders("saves")
    }
  })
}

pub fn put_file_in_place_of_folder() {
  remove(:folder)
  write_file("saves", "plain")
}

pub type Change = other_save | cut_short | emptied | added_to | swap_for_other_save

// Returns the bytes that it leaves in the save's place.
pub fn change_save(change: Change) -> List<u8> {
  before = read_file_bytes(save_file) else save_after(gentle)
  theirs = match change {
    :other_save | :swap_for_other_save => save_after("+")
    :cut_short => copy before.first_items(20)
    :emptied => []
    :added_to => before + [0]
  }

  if change is :swap_for_other_save { remove(:swap_for_empty) }
  write_file(save_file, theirs)
  theirs
}
