# Certificates Stretched Too Far

An HTTP evidence store that recognizes reused cotton certificates, and checks whether the
quantities that they certify can support all the orders citing them.
