// All that's saved, and the changes that a clerk can make to it.
import json { Json }
import ./register { Register }

pub type Book { pub register: Register }

pub Book is Json { is_saved = true }

pub fn Book.new() -> Book { Book { register: Register {} } }
