test "what a limits file leaves out of its policy has the default" {
  defaults = Policy {
    expire_after_seconds: 86_400,
    max_open_uploads: 10_000,
    max_parts: 100_000,
    max_connections: 128,
  }

  for (file, policy) in [
    (`{"departments": {}}`, defaults),
    (`{"departments": {}, "policy": {}}`, defaults),
    (`{"departments": {}, "policy": {"max_parts": 8}}`, Policy { ..defaults, max_parts: 8 }),
  ] {
    expect json.decode<Limits>(file).policy == policy
  }
}
