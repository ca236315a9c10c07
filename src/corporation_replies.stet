// What clients are sent about corporations.
import json { Json }
import ./corporation { Corporation }

pub data CorporationReply is Json {
  id: Text,
  name: Text,
  chief: Text,
  controllers: Map<Text, Text>,
}

pub fn describe(id: Str, corporation: Corporation) -> CorporationReply {
  var controllers = Map<Text, Text>()
  for division, controller in corporation.controllers { controllers[division] = controller.name }
  CorporationReply { id, name: corporation.name, chief: corporation.chief.name, controllers }
}
