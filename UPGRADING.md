# Upgrades and old saves
A pool's values can wait for longer than a version of your program lasts. This page says how to keep
your saves readable when you update the package or change your type of value. It uses the `Pay`,
`State` and `load` from [README.md](README.md#saving-a-pool-with-its-batches), where a record is
*marked* if it has `is_saved = true`, and *plain* if it doesn't.

## Saves from earlier versions
Every save that has a checksum still opens, and one from before there were terms has no terms. A
save from before there were checksums doesn't open, damaged or not. A version of the package
from before there were terms can't open what this one saves.

Waits used to start at the round after a submission's date, even if that round was never run. In a
save from then, a value that has had a round carries on as it was, and any other waits from its
first.

If your program has recorded its saved types, `stet check` may stop when you update the package, and
print a `stet accept` command that ends in `Pool:same`. Run that one, and not one with `:lost`.
That check can take a minute or two, since it first tries to prove that your saves still open.

## Changing your type of value
A saved value can get a new version and an `upgrade` (`stet doc HOW.migrate`). To take `Pay`
from dollars to cents:

1. Before you change it, check that every record that saves a `Pay` is marked, as `State` is. If one
   isn't, [mend that first](#if-you-have-already-saved-a-plain-record). Run `stet accept`, and
   commit saved/. Until you have, `stet check` has nothing to compare with.
2. Keep the old declaration under another name, with the same fields, and write the new one.
   ```stet
   data PayV1 is Bytes { amount: u32 }  // In dollars.
   data Pay { amount: Int }             // In cents.

   Pay is Bytes {
     version = 2
     fn upgrade(take old: PayV1) -> Pay { Pay { amount: Int(old.amount) * 100 } }
   }
   ```
3. Run `stet check`. It stops with `old-bytes` errors about `Pool`, `Pay` and `State`. **It warns
   about all three whether or not your saves are safe,** so judge them by the list below.
4. If they're safe, accept them in one command, since none is accepted alone, and commit saved/.
   Name just the types that it warned about: with only a bare pool, there's no `State`.
   ```sh
   stet accept Pool:same Pay:same State:same
   ```
5. Before you release, have the new program read a copy of a real save, and look at the amounts in
   its batches and its pool. Don't publish from the copy. The old program can't read what the new
   one saves.
6. Keep `PayV1` and the upgrade for as long as any save might have one.

Accepting converts nothing and checks nothing. It only takes your word.
- **`Pool:same` is safe if your change is.** Stet can't prove that the pool's checksum still holds,
  but that leaves out the values. It's all that's asked for if `Pay` only gains a field that has a
  default.
- **`Pay:same` and `State:same` are safe** if each `Pay` was saved, and will be read, in a marked
  outermost record, a bare pool or a server's store. A plain record that you've mended as below
  counts as marked.
- **They aren't safe** if any is saved or read in a plain record, or in a list of values by
  themselves. The upgrade isn't run there, and 3 dollars comes out as 3 cents, with no error.
- Don't accept with `:lost` here. That says that nothing has to read your old saves.

Saves used not to record versions, and the values in those are read as version 1. If yours were
already at a later one, they'd be upgraded again. So read that save once through
`type OldPool = distinct Pool<T>`, as [tests/old_saves.tests](tests/old_saves.tests) does.

## If you have already saved a plain record
Its bytes don't say which version its values are, so you have to know. Stop the program, and keep a
copy of the save until you've checked the amounts as in step 5.

- **If they're all version 1, and so is `Pay`,** add `is_saved = true` to the record, and run
  `stet accept`. The save opens as it is, and you can then upgrade as above.
- **If they're all version 1, but you've accepted an upgrade,** they're being misread, though the
  save is sound so long as the upgraded program hasn't written it. Add the mark. `stet check` then
  says that `Pay` "is now read with its version", which is what you want, so run the command below.
  Despite its name, it changes no save, and yours is upgraded as it's read.
  ```sh
  stet accept State:lost
  ```
- **If they're all at today's version, and that's 2 or later,** don't add the mark, or they'd be
  upgraded again. Leave `State` as it is, and move the save into a new record, once:
  ```stet
  data MarkedState { pool: Pool<Pay>, unpublished: List<Batch<Pay>> }
  MarkedState is Bytes { is_saved = true }

  fn move_save() {
    State { pool, unpublished } = load() else panic("the save was refused")
    io.save("marked.bin", bytes.encode(MarkedState { pool, unpublished }))
    io.remove("state.bin")
  }
  ```
  From then on, save and load only `MarkedState`. Delete `State`, and accept that with `State:lost`.
- **If the upgraded program has written over a save that had old values,** it may hold both dollars
  and cents, and nothing in it tells them apart. Move it as in the case above, so that this can't
  happen again, and don't publish its amounts unless you can check them against records of your own.
  An earlier save lacks what has come in since, and would repeat what has been published since.
