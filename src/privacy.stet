// Keeps a new file from giving anyone a permission that its input denies them.
import file_details
import io
import unix { FileInfo }

pub const read_bits: u16 = 0o044

// What an input allows. With an ACL, its mode's bits for the group are only an upper limit, and
// `acl_rights` has the three bits that all its entries allow.
pub data Access { mode: u16, group: Int, acl_rights: u16? }

pub fn Access.of(input: io.File) -> Access {
  found = file_details.metadata_of(input)
  Access { mode: u16(found.mode), group: found.group, acl_rights: acl_rights_of(input) }
}

// After a version of four bytes, each entry has a tag of two, its rights in two, and an id of four.
fn acl_rights_of(input: io.File) -> u16? {
  acl = match FileInfo.get_attribute(input.handle, "system.posix_acl_access") {
    :ok(bytes) => bytes
    :failed(:missing | :unsupported) => return none
    :failed(reason) => fail input.error(reason)
  }

  var rights: u16 = 7
  for at in 4..acl.size by 8 { rights &= acl.le16(at + 2) else fail input.error(:invalid) }
  rights
}

// The rights that a mode gives someone who doesn't own the file.
spec fn rights_in(mode: u16, is_in_group: Bool) -> u16 {
  (if is_in_group { mode >> 3 } else { mode }) & 7
}

// Returns the mode for a new file that has this mode and group so far.
pub fn Access.narrow(self, mode: u16, group: Int) -> u16 {
  // Whichever groups someone is in, they get no right that the input denies them.
  claim every is_in_new: Bool {
    every is_in_old: Bool {
      if group != @group or is_in_new == is_in_old {
        (rights_in(result, is_in_new) & ~(rights_in(@mode, is_in_old) & (@acl_rights else 7))) == 0
      }
    }
  }

  // Nothing is added, the owner loses nothing, and in the usual case nobody loses more than that.
  claim (result & ~mode) == 0 and (result & ~0o077) == (mode & ~0o077)
  claim if group == @group and @acl_rights is none { (result & 0o077) == (mode & @mode & 0o077) }

  if group == @group and @acl_rights is none { return mode & (@mode | ~0o077) }

  // The two modes are about different people, so both classes get just what nobody is denied.
  common = (@mode >> 3) & @mode & (@acl_rights else 7) & 7
  mode & ((common << 3) | common | ~0o077)
}
