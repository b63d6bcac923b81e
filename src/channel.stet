import json { Json }

pub type Channel = text | email | phone

pub Channel is Json

// The channels that a rule covers. An empty list is refused, since it could mean "all" or "none".
pub type Channels = List<Channel> where not it.is_empty(), "must name a channel"

pub const every_channel: Channels = [:text, :email, :phone]
