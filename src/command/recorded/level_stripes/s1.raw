POPOPOPOPOPOPOPOPOPOPOPOPOPOPOPOPRPRPRPRPRPRPRPRPRPRPRPRPRPRPRPRPRPRPRPRPRPRPRPRPRPRPRPRPRPRPRPRPNPNPNPNPNPNPNPNPNPNPNPNPNPNPNPNPNPNPNPNPNPNPNPNPNPNPNPNPNPNPNPNPOPOPOPOPOPOPOPOPOPOPOPOPOPOPOPOPNPNPNPNPNPNPNPNPNPNPNPNPNPNPNPNPRPRPRPRPRPRPRPRPRPRPRPRPRPRPRPRPPPPPPPPPPPPPPPPPPPPPPPPPPPPPPPPPQPQPQPQPQPQPQPQPQPQPQPQPQPQPQPQPQPQPQPQPQPQPQPQPQPQPQPQPQPQPQPQPQPQPQPQPQPQPQPQPQPQPQPQPQPQPQPQPPPPPPPPPPPPPPPPPPPPPPPPPPPPPPPPPRPRPRPRPRPRPRPRPRPRPRPRPRPRPRPRPRPRPRPRPRPRPRPRPRPRPRPRPRPRPRPRPOPOPOPOPOPOPOPOPOPOPOPOPOPOPOPOPNPNPNPNPNPNPNPNPNPNPNPNPNPNPNPNPRPRPRPRPRPRPRPRPRPRPRPRPRPRPRPRPOPOPOPOPOPOPOPOPOPOPOPOPOPOPOPOPPPPPPPPPPPPPPPPPPPPPPPPPPPPPPPPPNPNPNPNPNPNPNPNPNPNPNPNPNPNPNPNPRPRPRPRPRPRPRPRPRPRPRPRPRPRPRPRPNPNPNPNPNPNPNPNPNPNPNPNPNPNPNPNPRPRPRPRPRPRPRPRPRPRPRPRPRPRPRPRPPPPPPPPPPPPPPPPPPPPPPPPPPPPPPPPPOPOPOPOPOPOPOPOPOPOPOPOPOPOPOPOPOPOPOPOPOPOPOPOPOPOPOPOPOPOPOPOPRPRPRPRPRPRPRPRPRPRPRPRPRPRPRPRPPPPPPPPPPPPPPPPPPPPPPPPPPPPPPPPPOPOPOPOPOPOPOPOPOPOPOPOPOPOPOPOPNPNPNPNPNPNPNPNPNPNPNPNPNPNPNPNPQPQPQPQPQPQPQPQPQPQPQPQPQPQPQPQPOPOPOPOPOPOPOPOPOPOPOPOPOPOPOPOPQPQPQPQPQPQPQPQPQPQPQPQPQPQPQPQPPPPPPPPPPPPPPPPPPPPPPPPPPPPPPPPPOPOPOPOPOPOPOPOPOPOPOPOPOPOPOPOPOPOPOPOPOPOPOPOPOPOPOPOPOPOPOPOPQPQPQPQPQPQPQPQPQPQPQPQPQPQPQPQPRPRPRPRPRPRPRPRPRPRPRPRPRPRPRPRPNPNPNPNPNPNPNPNPNPNPNPNPNPNPNPNPQPQPQPQPQPQPQPQPQPQPQPQPQPQPQPQPOPOPOPOPOPOPOPOPOPOPOPOPOPOPOPOPRPRPRPRPRPRPRPRPRPRPRPRPRPRPRPRPOPOPOPOPOPOPOPOPOPOPOPOPOPOPOPO