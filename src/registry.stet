// Who is connected, and what each has registered.
import idmap { Groups, Id, IdMap }
import ./descriptor { Descriptor }

pub const max_registrations = 10_000
pub const max_per_client = 256

// One open connection.
pub data Client { address: Text }

// `number` is what clients know it by, and is never used again.
pub data Registration { number: Int, address: Text, descriptor: Descriptor }

pub type OverQuota = client | server

pub type Registry {
  clients: IdMap<Client> = IdMap.new(),
  registrations: IdMap<Registration> = IdMap.new(),
  registered_by: Groups<Client, Registration> = Groups.new(),
  last_registration: Int = 0,
}

pub fn Registry.new() -> Registry { Registry {} }

pub fn Registry.connect(edit self, address: Str) -> Id<Client> { @clients.add(Client { address }) }

// Returns the new registration's number.
pub fn Registry.register(edit self, client: Id<Client>, take descriptor: Descriptor) -> Int
    fails OverQuota {
  require @clients.has(client)

  if @registered_by.members_of(client).size >= max_per_client { fail :client }
  if @registrations.size() >= max_registrations { fail :server }
  @last_registration += 1
  address = @clients.at(client).address
  id = @registrations.add(Registration { number: @last_registration, address, descriptor })
  @registered_by.put(client, id)
  @last_registration
}

// Returns the live registrations, oldest first.
pub fn Registry.registration_ids(self) -> List<Id<Registration>> {
  @registrations.ids().sorted_by(id => @registrations.at(id).number)
}

pub fn Registry.registration(self, id: Id<Registration>) -> read Registration? {
  @registrations.get(id)
}

// Forgets a client, along with all that it registered.
pub fn Registry.disconnect(edit self, client: Id<Client>) {
  while @registered_by.members_of(client).last() is some(id) {
    _ = @registered_by.remove_member(id)
    _ = @registrations.remove(id)
  }

  _ = @clients.remove(client)
}
